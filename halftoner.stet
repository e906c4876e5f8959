// Turns rows of ink amounts into the passes of an inkjet head, for a print program in C.
