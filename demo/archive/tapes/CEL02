Ren ##### his lunch.
The cat gets the lunch.
