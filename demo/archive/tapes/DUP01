The harbor at dusk, in gouache.
Ren drops
