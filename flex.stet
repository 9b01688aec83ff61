// Lays out nested rows and columns of boxes, for a program that draws its own dialogs.
