# 日本語 (--keywords keywords/ja.txt)
if      = もし...ならば | もし...なら
else if = そうでなくもし...ならば | そうでなくもし...なら
else    = そうでなければ
switch  = ...によって分ける
case    = ...の場合
while   = ...の間繰り返す
for     = ...回繰り返す | ...ながら繰り返す
repeat  = 繰り返す
until   = ...まで
heading = アルゴリズム... | 手続き...

yes     = はい
no      = いいえ
other   = その他
part    = 部分
