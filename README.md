# rota

Expands, checks and compares the repeating shift patterns of train crews.
