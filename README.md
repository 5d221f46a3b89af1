# The Bead Sifting Works

A communal bead-sorting machine, which players reach over TCP with a plain line-by-line client.
