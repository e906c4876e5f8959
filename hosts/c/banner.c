#include "halftoner.h"
#include <stdio.h>

// The library calls this with each pass, and with each report of drops that it can't print.
static void receive(void *context, const halftoner_Output *output) {
  (void)context;
  if (output->kind == halftoner_Output_pass) {
    printf("advance %d rows, then fire %zu bytes\n", (int)output->pass.advance, output->pass.lines.size);
  } else {
    printf("can't print %d drops of row %d\n", (int)output->unprintable.drops, (int)output->unprintable.row);
  }
}

int main(void) {
  const uint16_t volumes[] = {16000, 36000, halftoner_solid};
  const halftoner_Nozzle blocked[] = {{.ink = 0, .number = 5}};
  halftoner_Settings settings = {
      .width = 2, .inks = 4, .drop_volumes = {volumes, 3}, .ink_limit = halftoner_solid * 250 / 100,
      .nozzles = 8, .pitch = 2, .overlap = 2, .blocked = {blocked, 1},
  };
  halftoner_JobOrBadSettings job = halftoner_Job_new(&settings);
  if (job.kind != halftoner_JobOrBadSettings_ok) return 1;

  // The first pixel is green, from cyan and yellow, and the second is white.
  const uint16_t row[] = {30000, 0, 65535, 0, 0, 0, 0, 0};
  halftoner_NothingOrRefusal done = {.kind = halftoner_NothingOrRefusal_ok};
  for (int y = 0; y < 10 && done.kind == halftoner_NothingOrRefusal_ok; y++) {
    done = halftoner_Job_push(&job.ok, (halftoner_U16Slice){row, 8}, receive, NULL);
  }
  if (done.kind == halftoner_NothingOrRefusal_ok) done = halftoner_Job_finish(&job.ok, receive, NULL);
  halftoner_drop_Job(&job.ok);
  return done.kind != halftoner_NothingOrRefusal_ok;
}
