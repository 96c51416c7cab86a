# Español
if      = si ... | si ... entonces
else if = si no, si ... | si no, si ... entonces | si no si ... | si no si ... entonces | sino si ... | sino si ... entonces
else    = si no | si no entonces | sino | de otro modo | en otro caso | caso contrario
switch  = según ... | según ... hacer | segun ... | segun ... hacer
case    = caso ...
while   = mientras ...
for     = para ... | repetir ... veces | repetir mientras ... | repetir hasta ... | repetir siempre
repeat  = repetir | hacer
until   = hasta ...
heading = algoritmo ... | procedimiento ... | función ... | funcion ... | subproceso ...
end     = fin
begin   = inicio
then    = entonces

yes     = sí
no      = no
other   = otro caso
part    = Parte
