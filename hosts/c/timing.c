// Times a banner that's 1.6 meters wide at 720 dots per inch, in pale, middling and very dark colors.
//
//     timing INKS ROWS
#include "halftoner.h"

#include <stdio.h>
#include <stdlib.h>
#include <sys/resource.h>
#include <time.h>

enum { WIDTH = 45354 };

static void ignore(void *context, const halftoner_Output *output) { (void)context, (void)output; }

// Each ink rises and falls between the two percentages, at its own pace.
static void time_banner(int inks, long rows, int least, int most) {
  static const uint16_t volumes[] = {16000, 36000, halftoner_solid};
  halftoner_Settings settings = {
      .width = WIDTH,
      .inks = inks,
      .drop_volumes = {volumes, 3},
      .ink_limit = halftoner_solid * 65 * inks / 100,
      .nozzles = 360,
      .pitch = 4,
      .overlap = 4,
  };
  halftoner_JobOrBadSettings made = halftoner_Job_new(&settings);
  if (made.kind != halftoner_JobOrBadSettings_ok) exit(2);

  uint16_t *picture = malloc(2 * WIDTH * inks * sizeof *picture);
  for (int at = 0; at < 2 * WIDTH * inks; at++) {
    int wave = abs(at / inks * (3 + at % inks) % 20000 - 10000);
    picture[at] = halftoner_solid * (least + (most - least) * wave / 10000.0) / 100;
  }

  clock_t start = clock();
  for (long y = 0; y < rows; y++) {
    halftoner_U16Slice row = {picture + y % WIDTH * inks, WIDTH * inks};
    if (halftoner_Job_push(&made.ok, row, ignore, NULL).kind != halftoner_NothingOrRefusal_ok) exit(1);
  }
  if (halftoner_Job_finish(&made.ok, ignore, NULL).kind != halftoner_NothingOrRefusal_ok) exit(1);
  double seconds = (double)(clock() - start) / CLOCKS_PER_SEC;

  struct rusage usage;
  getrusage(RUSAGE_SELF, &usage);
  printf("%2d%% to %3d%%: %.1f s, %.0f million pixels a second, %ld MB at most\n", least, most,
         seconds, WIDTH * rows / seconds / 1e6, usage.ru_maxrss / 1024);
  halftoner_drop_Job(&made.ok);
  free(picture);
}

int main(int argc, char **argv) {
  if (argc != 3) {
    fputs("usage: timing INKS ROWS\n", stderr);
    return 2;
  }

  time_banner(atoi(argv[1]), atol(argv[2]), 0, 20);
  time_banner(atoi(argv[1]), atol(argv[2]), 0, 80);
  time_banner(atoi(argv[1]), atol(argv[2]), 60, 100);
}
