/* The old core: its choice of notes, and its recovery from misfeeds. */
#ifndef CORE_H
#define CORE_H

#include "dispenser.h"

#define CORE_TRIES 3

#define CORE_PRESENTED 0 /* the amount is in the tray */
#define CORE_NO_NOTES 1  /* taking the largest notes first didn't make the amount */
#define CORE_MISFEEDS 2  /* each of CORE_TRIES tries had a misfeed */

/* The amount has to be positive, and the stacker and the tray have to be empty. */
int core_dispense(DISPENSER *d, long amount);

#endif
