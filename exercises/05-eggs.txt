Boxes of eggs
start eggs = 29, boxes = 0, left = 0
boxes = eggs div 6
left = eggs mod 6
eggs = left
boxes = boxes + eggs div 2
