# Fill In the Trace

A practice grid for narrow terminals, in which coding students predict each variable after each step.
