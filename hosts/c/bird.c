// Cuts the cam for a bird that pecks, and prints it as an SVG drawing at its true size.
//
//     bird BOX_WIDTH_MM > cam.svg
#include <errno.h>
#include <inttypes.h>
#include <math.h>
#include <stdio.h>
#include <stdlib.h>
#include "cam.h"

enum { SAMPLES = 360, AXLE_RADIUS = 3, MARGIN = 10 };

// Returns a smooth bump of `height` between two angles, and 0 elsewhere.
static double nod(double angle, double start, double end, double height) {
  if (angle <= start || angle >= end) return 0;
  return height * (1 - cos(2 * M_PI * (angle - start) / (end - start))) / 2;
}

// One deep bow, a quick peck, and a rest.
static double lift_at(double angle) { return nod(angle, 0, 180, 14) + nod(angle, 200, 290, 6); }

// SVG's y runs down the page, so it's negated.
static void print_drawing(const cam_Point *outline, size_t size, int64_t radius) {
  double reach = 0;
  for (size_t i = 0; i < size; i++) reach = fmax(reach, hypot(outline[i].x, outline[i].y));
  double half = ceil(reach) + MARGIN;

  printf("<svg xmlns='http://www.w3.org/2000/svg' width='%gmm' height='%gmm' viewBox='%g %g %g %g'>\n",
         2 * half, 2 * half, -half, -half, 2 * half, 2 * half);
  puts("<g fill='none' stroke='black' stroke-width='0.2'>\n<polyline points='");
  for (size_t i = 0; i < size; i++) printf("%.3f,%.3f\n", outline[i].x, -outline[i].y);
  printf("'/>\n<circle r='%d'/>\n<path d='M-1 0H1M0 -1V1M0 %.3fv4'/>\n</g>\n", AXLE_RADIUS, -outline[0].y);
  printf("<text y='%g' font-size='3' text-anchor='middle'>Radius %" PRId64 " mm. Turn counterclockwise.</text>\n",
         half - 3, radius);
  puts("</svg>");
}

static void print_offenses(const cam_Misfit *misfit) {
  fprintf(stderr, "No cam fits. With a radius of %" PRId64 " mm:\n", misfit->radius);
  for (size_t i = 0; i < misfit->offenses.size; i++) {
    const cam_Offense *offense = &misfit->offenses.data[i];
    fprintf(stderr, "  at %g degrees:", offense->angle);
    if (offense->jams) fprintf(stderr, " jams (slope %.1f)", offense->slope);
    if (offense->is_undercut) fputs(" undercut", stderr);
    if (offense->hits_box) fputs(" hits the box", stderr);
    fputc('\n', stderr);
  }
}

static bool parse_width(const char *text, int64_t *width) {
  char *end;
  errno = 0;
  *width = strtoll(text, &end, 10);
  return errno == 0 && *end == '\0' && *width > 0;
}

int main(int argc, char **argv) {
  cam_Toy toy = {.roller_radius = 5, .slope_limit = 30, .tolerance = 0.2, .min_radius = AXLE_RADIUS + 5};
  if (argc != 2 || !parse_width(argv[1], &toy.box_width)) {
    fputs("usage: bird BOX_WIDTH_MM > cam.svg\n", stderr);
    return 2;
  }

  double lifts[SAMPLES];
  for (int i = 0; i < SAMPLES; i++) lifts[i] = lift_at(360.0 * i / SAMPLES);

  cam_Point outline[SAMPLES + 1];
  cam_IntOrProblem result =
      cam_cut((cam_F64Slice){lifts, SAMPLES}, &toy, (cam_MutablePointSlice){outline, SAMPLES + 1});
  if (result.kind == cam_IntOrProblem_ok) {
    print_drawing(outline, SAMPLES + 1, result.ok);
    if (fflush(stdout) == 0 && !ferror(stdout)) return 0;
    perror("Can't write the drawing");
    return 1;
  }

  if (result.failed.kind == cam_Problem_no_fit) print_offenses(&result.failed.no_fit);
  else fprintf(stderr, "The library refused an argument (cam_BadInput %d).\n", result.failed.bad_input.kind);
  cam_drop_Problem(&result.failed);
  return 1;
}
