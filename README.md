# The First Breath Party

A game for two to five friends, who play ancient bacterial mats over a plain TCP connection.
