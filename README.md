# Paper Ox in Drizzle

A route puzzle for the terminal. Steer a paper ox through the rain to the festival, turning it so
that no one panel gets soaked through.
