// Simulates two nights, subtracts them and prints what changed. Given a file name, it also saves
// the reference, the exposure and their difference side by side, as a PGM picture.
#include <math.h>
#include <stdio.h>

#include "skydiff.h"
#include "telescope.h"

enum { SIDE = 512, STARS = 300 };

static bool save_panels(const char *path, const Frame panels[3], const double skies[3]) {
  FILE *file = fopen(path, "wb");
  if (!file) return false;
  fprintf(file, "P5 %d %d 255\n", 3 * SIDE, SIDE);
  for (int y = 0; y < SIDE; y++) {
    for (int i = 0; i < 3; i++) {
      for (int at = y * SIDE; at < (y + 1) * SIDE; at++) {
        double gray = 110 + 35 * asinh((panels[i].pixels[at] - skies[i]) / 60);
        fputc(panels[i].mask[at] ? 0 : (int)fmin(fmax(gray, 0), 255), file);
      }
    }
  }
  bool failed = ferror(file);
  return fclose(file) == 0 && !failed;
}

static void print_spot(skydiff_Spot spot) {
  printf("(%.1f, %.1f) ", spot.x + spot.x_offset, spot.y + spot.y_offset);
  if (spot.kind == skydiff_Kind_watched) printf("watched #%d, ", (int)spot.watch_number.value);
  if (spot.kind == skydiff_Kind_star || spot.kind == skydiff_Kind_watched) {
    printf("flux %+.0f, error %.0f", spot.flux, spot.flux_error);
  }
  if (spot.kind == skydiff_Kind_spike) printf("spike");
  if (spot.kind == skydiff_Kind_trail) {
    skydiff_Ends ends = spot.ends.value;
    printf("trail from (%.0f, %.0f) to (%.0f, %.0f)", ends.x1, ends.y1, ends.x2, ends.y2);
  }
  printf(", %.1f sigma%s\n", spot.significance, spot.is_near_mask ? ", near the mask" : "");
}

int main(int argc, char **argv) {
  Night archived = {.fwhm = 2.6, .transparency = 1, .sky = 200, .frames = 9};
  Night last = {.fwhm = 3.8, .drift = 0.15, .transparency = 0.85, .sky = 600, .sky_slope = 0.1,
                .frames = 1};
  Source stars[STARS + 4];
  scatter_stars(stars, STARS, SIDE, SIDE, 1);
  stars[0] = (Source){.x = 140.0, .y = 380.0, .flux = 30000};
  Frame reference = photograph(stars, STARS, SIDE, SIDE, archived, 2);

  // Since then one star has faded, another has appeared, and part of a column has gone bad.
  stars[0].flux = 15000;
  stars[STARS] = (Source){.x = 300.3, .y = 200.6, .flux = 4000};

  // A cosmic ray has struck too, and a satellite has passed.
  stars[STARS + 1] = (Source){.x = 100, .y = 120, .flux = 2000, .is_spike = true};
  stars[STARS + 2] = (Source){.x = 200, .y = 470, .dx = 260, .dy = -150, .flux = 1000};

  // Last month's supernova is now too faint to be found, so it's watched.
  skydiff_Place watched[] = {{.x = 380.4, .y = 290.7}};
  stars[STARS + 3] = (Source){.x = watched[0].x, .y = watched[0].y, .flux = 700};
  Frame exposure = photograph(stars, STARS + 4, SIDE, SIDE, last, 3);
  for (int y = 0; y < 150; y++) exposure.mask[y * SIDE + 420] = 1;

  Frame out = new_frame(SIDE, SIDE);
  skydiff_Image before = image_of(&reference), after = image_of(&exposure);
  skydiff_Options options = skydiff_default_options();
  options.watch_list = (skydiff_PlaceSlice){watched, sizeof watched / sizeof *watched};
  skydiff_ReportOrRefusal result = skydiff_subtract(&before, &after, &options,
                                                    (skydiff_MutableF32Slice){out.pixels, out.area},
                                                    (skydiff_MutableF32Slice){out.noise, out.area},
                                                    (skydiff_MutableBytes){out.mask, out.area});
  int status = 0;
  if (result.kind == skydiff_ReportOrRefusal_ok) {
    skydiff_Report *report = &result.ok;
    printf("%zu stars, flux scale %.3f, FWHM %.1f, misfit %.2f\n", report->stars.size,
           report->flux_scale, report->fwhm, report->misfit);
    for (size_t i = 0; i < report->spots.size; i++) print_spot(report->spots.data[i]);
    skydiff_drop_Report(report);

    double skies[] = {archived.sky, last.sky, 0};
    if (argc > 1 && !save_panels(argv[1], (Frame[]){reference, exposure, out}, skies)) {
      perror(argv[1]);
      status = 1;
    }
  } else {
    skydiff_Text why = skydiff_explain(&result.failed);
    fprintf(stderr, "refused: %.*s\n", (int)why.size, why.data);
    skydiff_drop_Text(&why);
    status = 1;
  }

  free_frame(&reference);
  free_frame(&exposure);
  free_frame(&out);
  return status;
}
