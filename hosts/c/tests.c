// Tests the built library from C, at real sizes and at the ends of each setting's range.
#include "halftoner.h"

#include <stdio.h>
#include <stdlib.h>

#define EXPECT(condition)                                                 \
  do {                                                                    \
    if (!(condition)) {                                                   \
      fprintf(stderr, "%s:%d: failed: %s\n", __FILE__, __LINE__, #condition); \
      exit(1);                                                            \
    }                                                                     \
  } while (0)

static const uint16_t volumes[] = {0, 16000, 36000, halftoner_solid};

static uint64_t mix(uint64_t n) {
  n = (n ^ n >> 31) * 0x9E3779B97F4A7C15;
  n = (n ^ n >> 29) * 0xBF58476D1CE4E5B9;
  return n ^ n >> 32;
}

// Runs of white, pale noise, dark noise and solid, by the amount's place in the banner.
static uint16_t amount_at(int64_t inks, int64_t at) {
  switch (mix(at / inks / 37 + 1) % 4) {
  case 0: return 0;
  case 1: return mix(at) % 9000;
  case 2: return mix(at);
  default: return halftoner_solid;
  }
}

typedef struct {
  const halftoner_Settings *settings;
  int64_t rows, position, printed, lost;
  int64_t by_resting;  // How many of the printed drops came from resting nozzles.
  uint64_t hash;  // Of each drop's place and size, in any order.
} Tally;

static int size_at(const uint8_t *line, int64_t x) { return line[x / 4] >> (6 - 2 * (x % 4)) & 3; }

static int64_t add_line(Tally *tally, int64_t row, int64_t ink, const uint8_t *line, int64_t bytes) {
  const halftoner_Settings *settings = tally->settings;
  int64_t count = 0;
  for (int64_t x = 0; x < 4 * bytes; x++) {
    int size = size_at(line, x);
    if (size == 0) continue;
    int64_t at = (row * settings->width + x) * settings->inks + ink;
    EXPECT(0 <= row && row < tally->rows && x < settings->width);
    EXPECT(amount_at(settings->inks, at) > 0);
    tally->hash += mix(4 * at + size);
    count++;
  }
  return count;
}

static void receive(void *context, const halftoner_Output *output) {
  Tally *tally = context;
  const halftoner_Settings *settings = tally->settings;
  if (output->kind == halftoner_Output_unprintable) {
    const halftoner_Unprintable *loss = &output->unprintable;
    EXPECT(add_line(tally, loss->row, loss->ink, loss->line.data, loss->line.size) == loss->drops);
    tally->lost += loss->drops;
    return;
  }

  const halftoner_Pass *pass = &output->pass;
  int64_t bytes = pass->bytes_per_line;
  tally->position += pass->advance;
  for (int64_t ink = 0; ink < settings->inks && !pass->is_blank; ink++) {
    for (int64_t nozzle = 0; nozzle < settings->nozzles; nozzle++) {
      const uint8_t *line = pass->lines.data + (ink * settings->nozzles + nozzle) * bytes;
      int64_t count = add_line(tally, tally->position - nozzle * settings->pitch, ink, line, bytes);
      tally->printed += count;
      if (nozzle < settings->rest || nozzle >= settings->nozzles - settings->rest) tally->by_resting += count;
      for (size_t at = 0; at < settings->blocked.size; at++) {
        halftoner_Nozzle blocked = settings->blocked.data[at];
        EXPECT(count == 0 || blocked.ink != ink || blocked.number != nozzle);
      }
    }
  }

  // With one nozzle, a pass has all the ink of its row.
  for (int64_t x = 0; x < settings->width && settings->nozzles == 1; x++) {
    int64_t wet = 0;
    for (int64_t ink = 0; ink < settings->inks; ink++) {
      wet += volumes[size_at(pass->lines.data + ink * bytes, x)];
    }
    EXPECT(wet <= settings->ink_limit);
  }
}

static long allocations, releases;
static size_t largest_block = SIZE_MAX;
static void *allocate(size_t size) { return allocations++, size > largest_block ? NULL : malloc(size); }
static void *allocate_zeros(size_t size) { return allocations++, size > largest_block ? NULL : calloc(1, size); }
static void *resize(void *block, size_t size) { return allocations++, releases += !!block, realloc(block, size); }
static void release(void *block) { releases++, free(block); }

// If the longest chunk is just the size of the banner, it's all pushed at once.
static Tally print(const halftoner_Settings *settings, int64_t rows, int64_t longest_chunk) {
  Tally tally = {.settings = settings, .rows = rows};
  halftoner_JobOrBadSettings made = halftoner_Job_new(settings);
  EXPECT(made.kind == halftoner_JobOrBadSettings_ok);
  long allocations_at_start = allocations;

  uint16_t *chunk = malloc(longest_chunk * sizeof *chunk);
  int64_t total = rows * settings->width * settings->inks;
  for (int64_t at = 0; at < total;) {
    size_t size = 0, wanted = longest_chunk == total ? (uint64_t)total : 1 + mix(at) % longest_chunk;
    while (size < wanted && at < total) chunk[size++] = amount_at(settings->inks, at++);
    halftoner_U16Slice amounts = {chunk, size};
    EXPECT(halftoner_Job_push(&made.ok, amounts, receive, &tally).kind == halftoner_NothingOrRefusal_ok);
  }
  free(chunk);

  EXPECT(halftoner_Job_finish(&made.ok, receive, &tally).kind == halftoner_NothingOrRefusal_ok);
  EXPECT(allocations == allocations_at_start);
  EXPECT(halftoner_Job_can_print_every_row(&made.ok) == (tally.lost == 0));
  halftoner_drop_Job(&made.ok);
  EXPECT(allocations > 0 && releases == allocations);
  return tally;
}

static halftoner_Settings head(int64_t width, int64_t inks, int64_t nozzles, int64_t pitch, int64_t overlap) {
  return (halftoner_Settings){
      .width = width,
      .inks = inks,
      .drop_volumes = {volumes + 1, 3},
      .ink_limit = inks * 40000,
      .nozzles = nozzles,
      .pitch = pitch,
      .overlap = overlap,
  };
}

// Expects the drops that a head with one nozzle prints from other chunks. Returns how many were lost.
static int64_t compare(halftoner_Settings settings, int64_t rows) {
  halftoner_Settings simplest = head(settings.width, settings.inks, 1, 1, 1);
  Tally plan = print(&simplest, rows, 7), woven = print(&settings, rows, 300000);
  EXPECT(plan.printed > 0 && woven.printed + woven.lost == plan.printed && woven.hash == plan.hash);
  return woven.lost;
}

static void test_real_heads(void) {
  static const halftoner_Nozzle blocked[] = {{0, 0}, {1, 359}, {3, 17}, {3, 107}, {3, 197}, {3, 287}};
  halftoner_Settings settings = head(2001, 4, 360, 4, 4);
  settings.blocked = (halftoner_NozzleSlice){blocked, 5};
  EXPECT(compare(settings, 3000) == 0);

  settings.blocked.size = 6;  // The last four are a whole team.
  EXPECT(compare(settings, 3000) > 0);
  settings.overlap = 7;
  EXPECT(compare(settings, 3000) == 0);

  for (int inks = 1; inks <= halftoner_max_inks; inks++) {
    EXPECT(compare(head(203, inks, 180, 8, 6), 1500) == 0);
  }

  static const halftoner_Nozzle last = {halftoner_max_inks - 1, 179};
  settings = head(203, halftoner_max_inks, 180, 8, 1);
  settings.blocked = (halftoner_NozzleSlice){&last, 1};
  EXPECT(compare(settings, 1500) > 0);
}

static void test_one_huge_chunk(void) {
  halftoner_Settings settings = head(2001, 4, 360, 4, 4);
  Tally whole = print(&settings, 2500, 2500 * 2001 * 4), pieces = print(&settings, 2500, 9000);
  EXPECT(whole.printed == pieces.printed && whole.hash == pieces.hash && whole.position == pieces.position);
}

static void test_largest_settings(void) {
  EXPECT(compare(head(halftoner_max_width, 1, 2, 1, 2), 2) == 0);
  EXPECT(compare(head(50, halftoner_max_inks, 8, 2, 2), 100) == 0);
  EXPECT(compare(head(5, 1, halftoner_max_nozzles, 2, 3), 140000) == 0);
  EXPECT(compare(head(5, 1, 4, halftoner_max_pitch, 2), 270000) == 0);
  EXPECT(compare(head(5, 1, 2000, 1, 2000), 2500) == 0);
}

// Gives a job a list, and expects it to report what it said that the list would cost.
static void change(halftoner_Job *job, halftoner_Settings *settings, halftoner_NozzleSlice list, Tally *tally) {
  Tally before = *tally;
  halftoner_CostOrRefusal cost = halftoner_Job_cost_of_change(job, list);
  EXPECT(cost.kind == halftoner_CostOrRefusal_ok);
  EXPECT(halftoner_Job_change_blocked(job, list, receive, tally).kind == halftoner_NothingOrRefusal_ok);
  EXPECT(tally->lost - before.lost == cost.ok.drops && tally->position == before.position);
  EXPECT(halftoner_Job_can_print_every_row(job) == cost.ok.can_print_every_row);
  settings->blocked = list;
}

// Blocks a few other nozzles after each seventh of the banner, and once blocks them all for a moment.
static void compare_with_changes(halftoner_Settings settings, int64_t rows) {
  Tally plan = print(&settings, rows, 300000), tally = {.settings = &settings, .rows = rows};
  int64_t total = rows * settings.width * settings.inks, on_head = settings.inks * settings.nozzles;
  uint16_t *amounts = malloc(total * sizeof *amounts);
  halftoner_Nozzle *all = malloc(on_head * sizeof *all), few[5];
  for (int64_t at = 0; at < total; at++) amounts[at] = amount_at(settings.inks, at);
  for (int64_t at = 0; at < on_head; at++) all[at] = (halftoner_Nozzle){at % settings.inks, at / settings.inks};

  halftoner_JobOrBadSettings made = halftoner_Job_new(&settings);
  EXPECT(made.kind == halftoner_JobOrBadSettings_ok);
  long allocations_at_start = allocations;
  for (int64_t part = 0; part < 7; part++) {
    halftoner_U16Slice chunk = {amounts + total * part / 7, total * (part + 1) / 7 - total * part / 7};
    EXPECT(halftoner_Job_push(&made.ok, chunk, receive, &tally).kind == halftoner_NothingOrRefusal_ok);
    if (part == 4) change(&made.ok, &settings, (halftoner_NozzleSlice){all, on_head}, &tally);
    for (int at = 0; at < 5; at++) few[at] = all[mix(5 * part + at) % on_head];
    change(&made.ok, &settings, (halftoner_NozzleSlice){few, on_head > 5 ? 5 : 1}, &tally);
  }

  EXPECT(halftoner_Job_finish(&made.ok, receive, &tally).kind == halftoner_NothingOrRefusal_ok);
  EXPECT(allocations == allocations_at_start);
  EXPECT(tally.lost > 0 && tally.printed + tally.lost == plan.printed && tally.hash == plan.hash);
  EXPECT(tally.position == plan.position);
  halftoner_CostOrRefusal late = halftoner_Job_cost_of_change(&made.ok, (halftoner_NozzleSlice){0});
  EXPECT(late.kind == halftoner_CostOrRefusal_failed && late.failed == halftoner_Refusal_finished);
  halftoner_drop_Job(&made.ok);
  free(amounts), free(all);
}

static void test_changes(void) {
  compare_with_changes(head(2001, 4, 360, 4, 4), 3000);
  compare_with_changes(head(halftoner_max_width, 1, 2, 1, 2), 2);
  compare_with_changes(head(5, halftoner_max_inks, halftoner_max_nozzles, 2, 3), 140000);
  compare_with_changes(head(5, 1, 4, halftoner_max_pitch, 2), 270000);
  compare_with_changes(head(5, 1, 2000, 1, 2000), 2500);
}

static halftoner_Settings resting(halftoner_Settings settings, int64_t rest) {
  settings.rest = rest;
  return settings;
}

// Expects the drops and the paper's movement of the same head with no rest. Returns how many drops
// the resting nozzles had to fire.
static int64_t compare_with_rest(halftoner_Settings settings, int64_t rest, int64_t rows) {
  halftoner_Settings with_rest = resting(settings, rest);
  Tally usual = print(&settings, rows, 300000), rested = print(&with_rest, rows, 300000);
  EXPECT(rested.printed == usual.printed && rested.lost == usual.lost && rested.hash == usual.hash);
  EXPECT(rested.position == usual.position);
  return rested.by_resting;
}

static void test_rest(void) {
  halftoner_Settings settings = head(2001, 4, 180, 4, 4);
  settings.ink_limit = halftoner_solid * 260 / 100;
  EXPECT(compare_with_rest(settings, 5, 1500) == 0);

  static const halftoner_Nozzle blocked[] = {{3, 47}, {3, 92}, {3, 137}};  // Nozzle 2's team.
  settings.blocked = (halftoner_NozzleSlice){blocked, 2};
  EXPECT(compare_with_rest(settings, 5, 1500) == 0);
  settings.blocked.size = 3;
  EXPECT(compare_with_rest(settings, 5, 1500) > 0);

  EXPECT(compare_with_rest(head(halftoner_max_width, 1, 3, 1, 3), 1, 2) == 0);
  EXPECT(compare_with_rest(head(5, 1, halftoner_max_nozzles, 2, 3), halftoner_max_nozzles / 3, 140000) == 0);
  EXPECT(compare_with_rest(head(5, 1, halftoner_max_nozzles, 2, 3), halftoner_max_nozzles / 2, 140000) > 0);
  compare_with_changes(resting(head(2001, 4, 360, 4, 4), 5), 3000);
  compare_with_changes(resting(head(5, 1, 4, halftoner_max_pitch, 2), 1), 270000);
  compare_with_changes(resting(head(5, 1, 2000, 1, 2000), 999), 2500);
}

static void test_errors(void) {
  halftoner_Settings settings = {0};
  halftoner_JobOrBadSettings made = halftoner_Job_new(&settings);
  EXPECT(made.kind == halftoner_JobOrBadSettings_failed && made.failed == halftoner_BadSettings_width);

  static const int64_t bad_rests[] = {-1, 4, INT64_MIN, INT64_MAX};
  for (int at = 0; at < 4; at++) {
    settings = resting(head(12, 1, 8, 1, 4), bad_rests[at]);
    made = halftoner_Job_new(&settings);
    EXPECT(made.kind == halftoner_JobOrBadSettings_failed && made.failed == halftoner_BadSettings_rest);
  }

  settings = head(45000, 4, 360, 4, 4);
  halftoner_Heap heap = {.limit = 1 << 20};
  EXPECT(halftoner_TRY(&heap, made = halftoner_Job_new(&settings)) == halftoner_OUT_OF_MEMORY);

  // With no heap, a job that does fit is dropped like any other.
  largest_block = 1 << 20;
  EXPECT(halftoner_TRY(NULL, made = halftoner_Job_new(&settings)) == halftoner_OUT_OF_MEMORY);
  largest_block = SIZE_MAX;
  long held = allocations - releases;
  EXPECT(halftoner_TRY(NULL, made = halftoner_Job_new(&settings)) == halftoner_RETURNED);
  EXPECT(made.kind == halftoner_JobOrBadSettings_ok);
  halftoner_drop_Job(&made.ok);
  EXPECT(allocations - releases == held);
}

int main(void) {
  static const halftoner_Allocator counting = {allocate, allocate_zeros, resize, release};
  halftoner_use_allocator(&counting);
  test_real_heads();
  test_one_huge_chunk();
  test_largest_settings();
  test_changes();
  test_rest();
  test_errors();
}
