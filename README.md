# Occupation Code Finder
Turns a person's own words for their work into a census code.
