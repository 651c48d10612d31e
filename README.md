# Braking distance line diagram
A full-screen terminal viewer that shows whether each train could stop after its first warning.
