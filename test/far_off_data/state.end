
3875141390 4845 11 2 3173
