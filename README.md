# Unfinished Edit Finder
Learns the pattern behind several similar hand edits to Python code, and finds the places where the same change was probably meant to be made.
