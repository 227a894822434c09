// Tests that a watched flux is right on a galaxy, and in a bright star's wings.
#include <math.h>

#include "watching.h"

static void add_host_galaxy(Scene *scene, Source host) {
  Shape shape = {.fwhm = 10 + 2 * (trial.draw % 4), .is_disk = trial.draw % 4 == 0};
  shape.flattening = between(0, 0.3);
  shape.angle = between(0, M_PI);
  add_galaxy(scene, host.x, host.y, host.flux, shape);
}

static void test_places_on_any_galaxy(void) {
  Scene field = field_a_on_any_night();
  double flux = log_between(5e4, 3e6);
  check_beside(field, add_host_galaxy, flux, between(0, 16));
}

static void add_steady_star(Scene *scene, Source host) {
  add_star(scene, host.x, host.y, host.flux, host.flux);
}

// The stars saturate in half of the draws.
static void test_places_in_any_bright_stars_wings(void) {
  Scene field = field_a_on_any_night();
  double flux = trial.draw % 2 ? log_between(1e5, 4e5) : log_between(2e6, 3e7);
  check_beside(field, add_steady_star, flux, trial.draw % 2 ? between(8, 16) : between(22, 32));
}

int main(int argc, char **argv) {
  read_arguments(argc, argv);
  RUN_SOME(test_places_on_any_galaxy, 20);
  RUN_STRETCHED(test_places_on_any_galaxy, 10);
  RUN_SOME(test_places_in_any_bright_stars_wings, 20);
  RUN_STRETCHED(test_places_in_any_bright_stars_wings, 10);
  return has_any_failed();
}
