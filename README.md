# locator

A package that helps a toy robot work out where it is on a patterned playmat, from its movements and
the colors that its sensor sees.
