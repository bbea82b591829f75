# What the demo's plug-ins really cost, for app.py. The study has to find this out.
*                           memory 60
brushes                     memory 25
screentones                 memory 70
speed-lines                 memory 6
speed-lines                 threads 2
lettering                   memory 10
fonts                       memory 22
auto-panels                 memory 3
cloud-sync                  helper memory 12
cloud-sync                  cpu 6
gpu-canvas                  memory 45
gpu-canvas                  threads 4
soft-canvas                 memory 15
old-scanner                 crash

# Three plug-ins start the same scripting runtime, and two keep waking each other.
speed-lines|auto-panels|cloud-sync  memory 90
cloud-sync&screentones              cpu 15

# These come too late for a trial to see.
fonts                       after 4 memory 60
auto-panels                 after 4 threads 3
