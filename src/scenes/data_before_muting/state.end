
3763518121 7415 20 2 2745
