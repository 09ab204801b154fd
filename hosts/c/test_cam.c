// Tests cam_cut through the header, as the drawing program sees it.
#include <math.h>
#include <string.h>
#include "cam.h"
#include "testing.h"

enum { MAX_SAMPLES = 7200, ROOM = MAX_SAMPLES + 2 };

static double lifts[MAX_SAMPLES];
static cam_Point outline[ROOM];

// Two nods of 20 mm, which need a radius of 22 mm, and so fill a box of 84.
static void set_two_nods(size_t samples) {
  for (size_t i = 0; i < samples; i++) lifts[i] = 10 * (1 - cos(4 * M_PI * i / samples));
}

static cam_IntOrProblem cut(size_t samples, cam_Toy toy, size_t outline_size) {
  memset(outline, OLD_BYTE, sizeof outline);
  return cam_cut((cam_F64Slice){lifts, samples}, &toy, (cam_MutablePointSlice){outline, outline_size});
}

static bool is_untouched_from(size_t point) { return is_untouched(outline + point, outline + ROOM); }

static void test_accepted(size_t samples) {
  set_two_nods(samples);
  cam_IntOrProblem result = cut(samples, bird_in_box(84), ROOM);
  EXPECT(result.kind == cam_IntOrProblem_ok && result.ok == 22);
  EXPECT(hypot(outline[0].x, outline[0].y - 22) < 1e-6);
  EXPECT(hypot(outline[samples / 4].x - 42, outline[samples / 4].y) < 1e-6);
  EXPECT(memcmp(&outline[0], &outline[samples], sizeof *outline) == 0);
  EXPECT(is_untouched_from(samples + 1));
}

static void test_raised(void) {
  set_two_nods(360);
  for (size_t i = 0; i < 360; i++) lifts[i] += 44.4;
  cam_IntOrProblem result = cut(360, bird_in_box(84), 361);
  EXPECT(result.kind == cam_IntOrProblem_ok && result.ok == 22);
}

static void test_no_fit(void) {
  set_two_nods(360);
  cam_IntOrProblem result = cut(360, bird_in_box(83), 361);
  EXPECT(result.kind == cam_IntOrProblem_failed && result.failed.kind == cam_Problem_no_fit);
  EXPECT(is_untouched_from(0));

  cam_Misfit misfit = result.failed.no_fit;
  EXPECT(misfit.radius == 21 && misfit.offenses.size > 0);
  for (size_t i = 0; i < misfit.offenses.size; i++) {
    cam_Offense offense = misfit.offenses.data[i];
    EXPECT(offense.jams && !offense.is_undercut && !offense.hits_box);
    EXPECT(offense.angle == offense.sample && 30 < offense.slope && offense.slope < 31);
  }
  cam_drop_Problem(&result.failed);
}

// A snail cam, whose drop has all three reasons between its two sides.
static void test_reasons(void) {
  for (size_t i = 0; i < 36; i++) lifts[i] = (i + 27) % 36 / 3.5;
  cam_IntOrProblem result = cut(36, bird_in_box(80), 37);
  EXPECT(result.kind == cam_IntOrProblem_failed && result.failed.kind == cam_Problem_no_fit);

  cam_Misfit misfit = result.failed.no_fit;
  EXPECT(misfit.radius == 30 && misfit.offenses.size == 2);
  cam_Offense lip = misfit.offenses.data[0], foot = misfit.offenses.data[1];
  EXPECT(lip.sample == 8 && lip.angle == 80 && lip.jams && !lip.is_undercut && lip.hits_box);
  EXPECT(foot.sample == 9 && foot.angle == 90 && foot.jams && foot.is_undercut && !foot.hits_box);
  cam_drop_Problem(&result.failed);
}

static bool is_refused(cam_IntOrProblem result, int mistake) {
  return result.kind == cam_IntOrProblem_failed && result.failed.kind == cam_Problem_bad_input &&
         result.failed.bad_input.kind == mistake && is_untouched_from(0);
}

static void test_bad_input(void) {
  set_two_nods(360);
  EXPECT(is_refused(cut(360, bird, 360), cam_BadInput_outline_too_short));
  EXPECT(is_refused(cut(360, (cam_Toy){0}, 361), cam_BadInput_roller_radius));
  EXPECT(is_refused(cam_cut((cam_F64Slice){0}, &bird, (cam_MutablePointSlice){0}), cam_BadInput_too_few_lifts));

  cam_Toy exact = bird;
  exact.tolerance = cam_min_tolerance / 2;
  EXPECT(is_refused(cut(360, exact, 361), cam_BadInput_tolerance));

  lifts[7] = NAN;
  cam_IntOrProblem result = cut(360, bird, 361);
  EXPECT(is_refused(result, cam_BadInput_lift_not_finite) && result.failed.bad_input.lift_not_finite == 7);
}

int main(void) {
  test_accepted(360);
  test_accepted(MAX_SAMPLES);
  test_raised();
  test_no_fit();
  test_reasons();
  test_bad_input();
}
