launch python3 demo/app.py demo/costs {each}

# The stand-in starts at once. A real application needs longer, as the defaults allow.
warmup 500ms
window 1s
watch 5s

plugin brushes
plugin screentones needs brushes
plugin speed-lines
plugin lettering needs fonts
plugin fonts needs lettering
plugin auto-panels
plugin cloud-sync
plugin gpu-canvas excludes soft-canvas
plugin soft-canvas unused
plugin old-scanner unused
