# A scrambled controller hides its version while it's unplugged. Play this with three controllers.
write 25
unplug 2
scramble 2
write 30
read 1      # This is right, but only because the rival is out of reach.

plug 2
unplug 0
read 1      # Now the quorum has to include the rival.

plug 0
unplug 1
write 35    # So does the writer's, and it makes a label that beats it.
plug 1
read 1
write 40
read 2
