# Français
if      = si ... | si ... alors | si ..., alors
else if = sinon si ... | sinon si ... alors | sinon si ..., alors | sinon, si ... | sinon, si ... alors | sinon, si ..., alors | sinonsi ... | sinonsi ... alors | sinonsi ..., alors
else    = sinon | autrement
switch  = selon ...
case    = cas ...
while   = tant que ... | tant qu'... | tantque ...
for     = pour ... | répéter ... fois | répéter tant que ... | répéter jusqu'à ... | répéter toujours
repeat  = répéter | faire
until   = jusqu'à ...
heading = algorithme ... | procédure ... | fonction ...
end     = fin
begin   = début | debut
then    = alors

yes     = oui
no      = non
other   = sinon
part    = Partie
