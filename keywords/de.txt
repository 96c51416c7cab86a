# Deutsch
if      = wenn ... | wenn ... dann | wenn ..., dann | falls ... | falls ... dann | falls ..., dann
else if = sonst wenn ... | sonst wenn ... dann | sonst wenn ..., dann | sonst falls ... | sonst falls ... dann | sonst falls ..., dann
else    = sonst | ansonsten | andernfalls
switch  = je nach ... | unterscheide ...
case    = fall ...
while   = solange ...
for     = für ... | wiederhole ... mal | wiederhole ...-mal | wiederhole solange ... | wiederhole bis ... | wiederhole für ... | wiederhole immer
repeat  = wiederhole
until   = bis ...
heading = algorithmus ... | prozedur ... | funktion ...
end     = ende
begin   = beginn | anfang
then    = dann

yes     = ja
no      = nein
other   = sonst
part    = Teil
