# tcam

A switch chip driver that inserts prioritized rules into a first-match hardware table (a TCAM) with few row moves, while packets keep flowing through it.
