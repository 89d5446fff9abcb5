# A tower in a yard. Its west door, 6,3,w, is closed, and its back door, 8,4,se, is open.
 / \ / \ / \ / \ / \ / \ / \ / \ / \ / \ / \
| .   .   .   .   .   .   .   .   .   .   . |
 \                                           \
  | .   .   . | .   .   .   .   .   .   .   . |
 /                           / \ / \         /
| .   .   .   .   .   .   . | .   . | .   . |
 \                         /         \       \
  | .   .   .   .   .   . + .   .   . | .   . |
 /                         \         /       /
| .   .   .   .   .   .   . | .   . | .   . |
 \             /             \ / \ '         \
  | .   .   . | .   .   .   .   .   .   .   . |
 /                                           /
| .   .   .   .   .   .   .   .   .   .   . |
 \ / \ / \ / \ / \ / \ / \ / \ / \ / \ / \ /
