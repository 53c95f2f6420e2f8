# wordtiles

A package that lists every legal play in a crossing-word tile game, for any alphabet.
