# logictree

Reads an earthquake logic tree, and counts, lists and prunes the complete models that it describes.
