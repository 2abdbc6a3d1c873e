// The glue between dispenser.stet and the C module in legacy/.
// files: legacy
// cc: -Ilegacy legacy/dispenser.c legacy/core.c
#include <stdlib.h>
#include "core.h"
#include "dispenser.h"
#include "stet.h"

_Static_assert(sizeof(IntArray6) == DSP_SLOTS * sizeof(int64_t), "both sides have the same slots");
_Static_assert(sizeof(long) >= sizeof(int64_t), "any amount fits in a long");

struct Mechanics {
  DISPENSER dispenser;
};

static void dispenser_free_Mechanics(Mechanics *self) { free(self); }

static Mechanics *dispenser_Mechanics_new(void) {
  Mechanics *self = malloc(sizeof *self);
  if (!self) abort();
  dsp_init(&self->dispenser);
  return self;
}

static IntArray6 notes_from(const int *counters) {
  IntArray6 notes;
  for (int slot = 0; slot < DSP_SLOTS; slot++) notes.data[slot] = counters[slot];
  return notes;
}

static Counts dispenser_Mechanics_counts(Mechanics *self) {
  const DISPENSER *dispenser = &self->dispenser;
  return (Counts){
    .cassettes = notes_from(dispenser->cassette),
    .stacker = notes_from(dispenser->stacker),
    .tray = notes_from(dispenser->tray),
    .rejected = notes_from(dispenser->rejected),
    .uncollected = notes_from(dispenser->uncollected),
    .paid = notes_from(dispenser->paid),
  };
}

// The Stet types of a slot, a count and a position keep them within what the C module takes.
static void dispenser_Mechanics_load(Mechanics *self, int64_t slot, int64_t count) {
  dsp_load(&self->dispenser, (int)slot, (int)count);
}

static void dispenser_Mechanics_flaw(Mechanics *self, int64_t slot, int64_t position, Misfeed misfeed) {
  dsp_flaw(&self->dispenser, (int)slot, (int)position, misfeed == Misfeed_double ? DSP_DOUBLED : DSP_SKEWED);
}

static Feed dispenser_Mechanics_pick(Mechanics *self, int64_t slot) {
  switch (dsp_pick(&self->dispenser, (int)slot)) {
    case DSP_STACKED: return (Feed){.kind = Feed_stacked};
    case DSP_SKEWED: return (Feed){.kind = Feed_misfed, .misfed = Misfeed_skew};
    case DSP_DOUBLED: return (Feed){.kind = Feed_misfed, .misfed = Misfeed_double};
    default: abort();  // Machine.pick never asks for a pick that can't be made.
  }
}

static Reply dispenser_Mechanics_run_old_core(Mechanics *self, int64_t amount) {
  switch (core_dispense(&self->dispenser, amount)) {
    case CORE_PRESENTED: return (Reply){.kind = Reply_presented};
    case CORE_NO_NOTES: return (Reply){.kind = Reply_refused, .refused = Refusal_lack_of_notes};
    case CORE_MISFEEDS: return (Reply){.kind = Reply_refused, .refused = Refusal_misfeeds};
    default: abort();
  }
}

static void dispenser_Mechanics_settle(Mechanics *self) { dsp_settle(&self->dispenser); }
static void dispenser_Mechanics_purge(Mechanics *self) { dsp_purge(&self->dispenser); }
static void dispenser_Mechanics_present(Mechanics *self) { dsp_present(&self->dispenser); }
static void dispenser_Mechanics_collect(Mechanics *self) { dsp_collect(&self->dispenser); }
static void dispenser_Mechanics_retract(Mechanics *self) { dsp_retract(&self->dispenser); }
