
2010641812 4616 15 2 3971
