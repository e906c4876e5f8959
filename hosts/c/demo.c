// Prints a color chart on a simulated CMYK printer with three blocked nozzles, and writes the paper
// to standard output as a PPM picture.
//
//     demo OVERLAP > paper.ppm
#include "halftoner.h"

#include <inttypes.h>
#include <math.h>
#include <stdio.h>
#include <stdlib.h>

enum { WIDTH = 900, ROWS = 600, INKS = 4, NOZZLES = 48, PITCH = 4, MARGIN = 20 };

static const uint16_t drop_volumes[] = {16000, 36000, halftoner_solid};
static const halftoner_Nozzle blocked[] = {
    {.ink = 0, .number = 7}, {.ink = 1, .number = 30}, {.ink = 3, .number = 18}};

// ---- Color conversion, which stays in the print program ----

// From the top: a gray ramp, a very pale one, and every hue from white down to all four inks.
static double chart(int x, int y, int ink) {
  if (x < MARGIN || x >= WIDTH - MARGIN || y < MARGIN || y >= ROWS - MARGIN) return 0;
  double across = (x - MARGIN) / (WIDTH - 2.0 * MARGIN - 1);
  if (y < 90) return ink == 3 ? across : 0;
  if (y < 160) return ink == 3 ? across / 20 : 0;

  double down = 2 * (y - 160) / (ROWS - MARGIN - 161.0);
  double hue = ink == 3 ? 0 : fmin(1, fmax(0, fabs(fmod(6 * across + 2 * ink, 6) - 3) - 1));
  return down < 1 ? hue * down : hue + (1 - hue) * (down - 1);
}

// ---- The device, which does too ----

typedef struct {
  int64_t row, passes, drops, lost;
  uint8_t paper[ROWS][WIDTH][INKS];
} Printer;

static void sweep(Printer *printer, const halftoner_Pass *pass) {
  const uint8_t *line = pass->lines.data;
  for (int ink = 0; ink < INKS; ink++) {
    for (int nozzle = 0; nozzle < NOZZLES; nozzle++, line += pass->bytes_per_line) {
      for (int x = 0; x < WIDTH; x++) {
        int size = line[x / 4] >> (6 - 2 * (x % 4)) & 3;
        if (size == 0) continue;
        printer->paper[printer->row - nozzle * PITCH][x][ink] = size;
        printer->drops++;
      }
    }
  }
}

static void receive(void *context, const halftoner_Output *output) {
  Printer *printer = context;
  switch (output->kind) {
  case halftoner_Output_pass:
    printer->row += output->pass.advance;
    printer->passes++;
    if (!output->pass.is_blank) sweep(printer, &output->pass);
    break;
  case halftoner_Output_unprintable:
    printer->lost += output->unprintable.drops;
    break;
  }
}

static double cover(int size) { return size ? drop_volumes[size - 1] / (double)halftoner_solid : 0; }

static void write_picture(const Printer *printer) {
  printf("P6 %d %d 255\n", WIDTH, ROWS);
  for (int y = 0; y < ROWS; y++) {
    for (int x = 0; x < WIDTH; x++) {
      const uint8_t *sizes = printer->paper[y][x];
      for (int color = 0; color < 3; color++) {
        putchar((int)(255 * (1 - cover(sizes[color])) * (1 - cover(sizes[3]))));
      }
    }
  }
}

// ---- The library ----

static void give_up(halftoner_Text why) {
  fprintf(stderr, "demo: %.*s\n", (int)why.size, why.data);
  halftoner_drop_Text(&why);
  exit(1);
}

static void check(halftoner_NothingOrRefusal result) {
  if (result.kind != halftoner_NothingOrRefusal_ok) give_up(halftoner_Refusal_explain(result.failed));
}

int main(int argc, char **argv) {
  if (argc != 2) {
    fputs("usage: demo OVERLAP > paper.ppm\n", stderr);
    return 2;
  }

  halftoner_Settings settings = {
      .width = WIDTH,
      .inks = INKS,
      .drop_volumes = {drop_volumes, 3},
      .ink_limit = halftoner_solid * 260 / 100,
      .nozzles = NOZZLES,
      .pitch = PITCH,
      .overlap = strtoll(argv[1], NULL, 10),
      .blocked = {blocked, 3},
  };
  halftoner_JobOrBadSettings made = halftoner_Job_new(&settings);
  if (made.kind != halftoner_JobOrBadSettings_ok) give_up(halftoner_BadSettings_explain(made.failed));
  halftoner_Job *job = &made.ok;
  if (!halftoner_Job_can_print_every_row(job)) fputs("some rows have no working nozzle\n", stderr);

  static Printer printer;
  for (int y = 0; y < ROWS; y++) {
    uint16_t row[WIDTH * INKS];
    for (int at = 0; at < WIDTH * INKS; at++) row[at] = halftoner_solid * chart(at / INKS, y, at % INKS);
    check(halftoner_Job_push(job, (halftoner_U16Slice){row, WIDTH * INKS}, receive, &printer));
  }

  check(halftoner_Job_finish(job, receive, &printer));
  halftoner_drop_Job(job);

  write_picture(&printer);
  fprintf(stderr, "%" PRId64 " passes, %" PRId64 " drops printed, %" PRId64 " unprintable\n",
          printer.passes, printer.drops, printer.lost);
  return fflush(stdout) != 0 || ferror(stdout);
}
