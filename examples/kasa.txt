アルゴリズム 出かける準備
　もし雨が降っているならば
　　傘を持つ
　そうでなければ
　　3回繰り返す
　　　深呼吸する
　家を出る
