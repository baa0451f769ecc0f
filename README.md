# Thread Color Matcher

A UDP server that matches a design's colors to a shop's embroidery threads.
