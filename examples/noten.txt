# Die lange Kette passt nicht auf die Seite. Ihr Ende kommt in einen eigenen Teil.
Algorithmus Noten vergeben
    solange noch Arbeiten auf dem Stapel liegen
        lies die Punktzahl
        wenn Punkte >= 92 dann
            Note = "sehr gut"
        sonst wenn Punkte >= 81 dann
            Note = "gut"
        sonst wenn Punkte >= 67 dann
            Note = "befriedigend"
        sonst wenn Punkte >= 50 dann
            Note = "ausreichend"
        sonst wenn Punkte >= 30 dann
            Note = "mangelhaft"
        sonst wenn die Arbeit abgegeben wurde
            Note = "ungenügend"
            biete ein Gespräch an
        sonst
            wenn ein Attest vorliegt
                vereinbare einen Nachschreibtermin
        trage die Note ein
    gib den Durchschnitt aus
