# The longest route on the worst fiber, which has the most repeater counts to try. The scripts that
# share it are separate so that they run side by side.

# Plans that route into `out`, with any further options.
plan_largest() {
  "$PROGRAM" --length 50000 --loss 1 --noise-figure 3 --efficiency 100 --distortion 1 \
    --max-voltage 1000 --overhead 0 --required-snr 0 --avoid 20000-20005 --all "$@" > out
}

most_wear='--aging 0.1 --repairs 200 --repair-loss 10 --repair-cable 100'
