#include <string.h>
#include "dispenser.h"

static int total(const int *notes)
{
    int slot, sum = 0;

    for (slot = 0; slot < DSP_SLOTS; slot++)
        sum += notes[slot];
    return sum;
}

static void move_all(int *from, int *to)
{
    int slot;

    for (slot = 0; slot < DSP_SLOTS; slot++) {
        to[slot] += from[slot];
        from[slot] = 0;
    }
}

void dsp_init(DISPENSER *d)
{
    memset(d, 0, sizeof *d);
}

void dsp_load(DISPENSER *d, int slot, int count)
{
    d->cassette[slot] = count;
    memset(d->flaw[slot], 0, sizeof d->flaw[slot]);
}

void dsp_settle(DISPENSER *d)
{
    memset(d->rejected, 0, sizeof d->rejected);
    memset(d->uncollected, 0, sizeof d->uncollected);
    memset(d->paid, 0, sizeof d->paid);
}

void dsp_flaw(DISPENSER *d, int slot, int position, int flaw)
{
    if (position >= 1 && position <= d->cassette[slot])
        d->flaw[slot][d->cassette[slot] - position + 1] = (unsigned char)flaw;
}

int dsp_pick(DISPENSER *d, int slot)
{
    int left = d->cassette[slot];
    int fed, moved;

    if (left == 0 || total(d->stacker) >= DSP_MAX_BUNDLE)
        return DSP_NO_PICK;

    fed = d->flaw[slot][left];
    if (fed == DSP_DOUBLED && left == 1)
        fed = DSP_SKEWED; /* the last note has nothing to stick to */

    moved = fed == DSP_DOUBLED ? 2 : 1;
    d->cassette[slot] -= moved;
    if (fed == DSP_STACKED)
        d->stacker[slot] += moved;
    else
        d->rejected[slot] += moved;
    return fed;
}

void dsp_purge(DISPENSER *d)
{
    move_all(d->stacker, d->rejected);
}

void dsp_present(DISPENSER *d)
{
    move_all(d->stacker, d->tray);
}

void dsp_collect(DISPENSER *d)
{
    move_all(d->tray, d->paid);
}

void dsp_retract(DISPENSER *d)
{
    move_all(d->tray, d->uncollected);
}
