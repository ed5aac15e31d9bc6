/* A number moves to the next line whole, unless it's longer than a line. */
bdo { display: inline-block; }
