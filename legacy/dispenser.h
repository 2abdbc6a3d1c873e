/* The cash dispenser's simulated mechanics, in C89.
 *
 *   cassette --pick--> stacker --present--> tray --collect--> customer
 *      |                  |                  |
 *   misfeed             purge             retract
 *      v                  v                  v
 *   reject bin: rejected notes        reject bin: uncollected notes
 *
 * Every array is indexed by slot. A slot is 0 to DSP_SLOTS - 1, and the caller checks that.
 */
#ifndef DISPENSER_H
#define DISPENSER_H

#define DSP_SLOTS 6
#define DSP_CAPACITY 9999 /* notes in a cassette */
#define DSP_MAX_BUNDLE 40 /* notes in the stacker */

/* What a pick did. The misfeeds are also the flaws that a note can have. */
#define DSP_STACKED 0 /* one note reached the stacker */
#define DSP_SKEWED 1  /* one note went to the reject bin */
#define DSP_DOUBLED 2 /* two notes stuck together, and both went to the reject bin */
#define DSP_NO_PICK 3 /* nothing moved: the cassette is empty or the stacker is full */

typedef struct {
    int cassette[DSP_SLOTS];
    int stacker[DSP_SLOTS];
    int tray[DSP_SLOTS];
    int rejected[DSP_SLOTS];
    int uncollected[DSP_SLOTS];
    int paid[DSP_SLOTS];
    /* flaw[slot][n] is for the note that's at the front when n are left. */
    unsigned char flaw[DSP_SLOTS][DSP_CAPACITY + 1];
} DISPENSER;

void dsp_init(DISPENSER *d);

/* Swaps the slot's cassette for one with `count` sound notes, 0 to DSP_CAPACITY. */
void dsp_load(DISPENSER *d, int slot, int count);

/* The crew takes away what's in the reject bin, and zeroes the count of paid notes. */
void dsp_settle(DISPENSER *d);

/* Gives a flaw to the note that's `position` from the front, from 1, if there is one. */
void dsp_flaw(DISPENSER *d, int slot, int position, int flaw);

int dsp_pick(DISPENSER *d, int slot);
void dsp_purge(DISPENSER *d);
void dsp_present(DISPENSER *d);
void dsp_collect(DISPENSER *d);
void dsp_retract(DISPENSER *d);

#endif
