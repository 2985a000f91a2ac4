
3106813717 20635 36 2 4739
