
3320032409 18227 43 2 4624
