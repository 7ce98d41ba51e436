The #####r at dusk, in gouache.
The school roof, under a summer sky.
