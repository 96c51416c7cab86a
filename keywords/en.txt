# English. To make another language, copy this file and translate the right-hand sides.
# "|" separates the ways to write a keyword, and "..." stands for the writer's own words.
if      = if ... | if ... then
else if = else if ... | else if ... then | elif ... | elif ... then | elseif ... | elseif ... then | elsif ... | elsif ... then | otherwise if ... | otherwise if ... then
else    = otherwise | else | default | case else
switch  = switch ... | depending on ...
case    = case ...
while   = while ...
for     = for ... | repeat ... times | repeat while ... | repeat until ... | repeat for ... | repeat forever | do while ... | do until ...
repeat  = repeat | do
until   = until ...
heading = algorithm ... | procedure ... | function ...

# Words that textbooks add. These have no "...", and a file may leave them out.
end     = end
begin   = begin
then    = then
next    = next

# Words that are printed on the chart
yes     = yes
no      = no
other   = otherwise
part    = Part
