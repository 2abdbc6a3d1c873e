/* This is the behavior that's being replaced, so its weaknesses are on purpose: it never goes back
 * on a large note, and one misfeed costs it the whole stack. */
#include "core.h"

static const long pesos[DSP_SLOTS] = {20, 50, 100, 200, 500, 1000};

/* Takes as many of each note as fit, from the largest down. Returns 0 if that isn't a bundle. */
static int choose(const DISPENSER *d, long amount, int *plan)
{
    int slot, notes = 0;
    long fit;

    for (slot = DSP_SLOTS - 1; slot >= 0; slot--) {
        fit = amount / pesos[slot];
        plan[slot] = fit < d->cassette[slot] ? (int)fit : d->cassette[slot];
        amount -= plan[slot] * pesos[slot];
        notes += plan[slot];
    }
    return amount == 0 && notes <= DSP_MAX_BUNDLE;
}

/* Returns 0 at the first misfeed. */
static int stack(DISPENSER *d, const int *plan)
{
    int slot, n;

    for (slot = DSP_SLOTS - 1; slot >= 0; slot--)
        for (n = 0; n < plan[slot]; n++)
            if (dsp_pick(d, slot) != DSP_STACKED)
                return 0;
    return 1;
}

int core_dispense(DISPENSER *d, long amount)
{
    int plan[DSP_SLOTS];
    int tries;

    for (tries = 0; tries < CORE_TRIES; tries++) {
        if (!choose(d, amount, plan))
            return CORE_NO_NOTES;
        if (stack(d, plan)) {
            dsp_present(d);
            return CORE_PRESENTED;
        }
        dsp_purge(d);
    }
    return CORE_MISFEEDS;
}
