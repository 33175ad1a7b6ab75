// A printer's ligature, as in text that's copied from a PDF, stands for several letters.
