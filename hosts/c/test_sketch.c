// Tests cam_cut_sketch through the header, as the drawing program sees it.
#include <math.h>
#include <string.h>
#include <time.h>
#include "cam.h"
#include "testing.h"

enum { ROOM = 400, MANY_MARKS = 1000000 };

static const cam_Mark peck[] = {{0, 0, 0.1}, {90, 12, 0.1}, {150, 12, 0.1}, {240, 0, 0.1}};
static cam_Point outline[ROOM];
static double lifts[ROOM];

typedef cam_EasedCamOrSketchProblem Result;

static Result cut(const cam_Mark *marks, size_t count, cam_Toy toy, size_t outline_size, size_t lifts_size) {
  memset(outline, OLD_BYTE, sizeof outline);
  memset(lifts, OLD_BYTE, sizeof lifts);
  return cam_cut_sketch((cam_MarkSlice){marks, count}, &toy, (cam_MutablePointSlice){outline, outline_size},
                        (cam_MutableF64Slice){lifts, lifts_size});
}

static bool are_untouched_from(size_t point, size_t lift) {
  return is_untouched(outline + point, outline + ROOM) && is_untouched(lifts + lift, lifts + ROOM);
}

static bool is_accepted(Result result, int64_t radius, int64_t reach) {
  return result.kind == cam_EasedCamOrSketchProblem_ok && result.ok.radius == radius &&
         result.ok.reach == reach && are_untouched_from(361, 360);
}

static bool is_refused(Result result, int problem) {
  return result.kind == cam_EasedCamOrSketchProblem_failed && result.failed.kind == problem &&
         are_untouched_from(0, 0);
}

static void test_accepted(void) {
  EXPECT(is_accepted(cut(peck, 4, bird, ROOM, ROOM), 9, 3));
  EXPECT(fabs(lifts[0] - 0.0833) < 5e-5 && fabs(lifts[90] - 11.9167) < 5e-5);

  cam_Point expected[361];
  cam_IntOrProblem first = cam_cut((cam_F64Slice){lifts, 360}, &bird, (cam_MutablePointSlice){expected, 361});
  EXPECT(first.kind == cam_IntOrProblem_ok && first.ok == 9);
  EXPECT(memcmp(outline, expected, sizeof expected) == 0);
}

static void test_ending_at_360(void) {
  cam_Point open_outline[ROOM];
  double open_lifts[ROOM];
  EXPECT(is_accepted(cut(peck, 4, bird, 361, 360), 9, 3));
  memcpy(open_outline, outline, sizeof outline);
  memcpy(open_lifts, lifts, sizeof lifts);

  cam_Mark closed[] = {peck[0], peck[1], peck[2], peck[3], {360, 0, 0.1}};
  EXPECT(is_accepted(cut(closed, 5, bird, 361, 360), 9, 3));
  EXPECT(memcmp(outline, open_outline, sizeof outline) == 0 && memcmp(lifts, open_lifts, sizeof lifts) == 0);

  closed[4].lift = 12;
  Result result = cut(closed, 5, bird, 361, 360);
  EXPECT(is_refused(result, cam_SketchProblem_no_reach));
  EXPECT(result.failed.no_reach.size == 1 && result.failed.no_reach.data[0] == 4);
  cam_drop_SketchProblem(&result.failed);
}

static void test_ends_that_differ(void) {
  cam_Mark marks[] = {{0, 0, 0.2}, {40, 8, 0.2}, {230, 0, 0.2}, {340, 6, 0.2}, {360, -0.1, 0.2}};
  EXPECT(is_accepted(cut(marks, 5, bird, 361, 360), 67, 0));
  EXPECT(lifts[0] == 0 && lifts[350] == 3);
}

static void test_no_fit(void) {
  cam_Mark drop[] = {{0, 0, 1}, {340, 12, 1}};
  Result result = cut(drop, 2, bird_in_box(121), 361, 360);
  EXPECT(is_refused(result, cam_SketchProblem_no_fit));

  cam_EasedMisfit widest = result.failed.no_fit;
  EXPECT(widest.reach == 8 && widest.misfit.radius == 48 && widest.misfit.offenses.size == 6);
  for (int i = 0; i < 6; i++) EXPECT(widest.misfit.offenses.data[i].angle == 349 + i);
  cam_drop_SketchProblem(&result.failed);
}

static void test_no_reach(void) {
  cam_Mark step[] = {{0, 0, 0.5}, {100.25, 0, 0.5}, {100.75, 10, 0.5}, {200, 10, 0.5}};
  Result result = cut(step, 4, bird, 361, 360);
  EXPECT(is_refused(result, cam_SketchProblem_no_reach));

  cam_IntList missed = result.failed.no_reach;
  EXPECT(missed.size == 2 && missed.data[0] == 1 && missed.data[1] == 2);
  cam_drop_SketchProblem(&result.failed);
}

static cam_BadSketchInput mistake_in(Result result) {
  EXPECT(is_refused(result, cam_SketchProblem_bad_input));
  return result.failed.bad_input;
}

static void test_bad_input(void) {
  EXPECT(mistake_in(cut(NULL, 0, bird, 361, 360)).kind == cam_BadSketchInput_no_marks);
  EXPECT(mistake_in(cut(peck, 4, bird, 360, 359)).kind == cam_BadSketchInput_outline_too_short);
  EXPECT(mistake_in(cut(peck, 4, bird, 361, 359)).kind == cam_BadSketchInput_lifts_too_short);

  cam_Mark exact[] = {{0, cam_max_lift, cam_max_leeway}, {90, 0, cam_min_leeway / 2}};
  cam_BadSketchInput mistake = mistake_in(cut(exact, 2, bird, 361, 360));
  EXPECT(mistake.kind == cam_BadSketchInput_leeway && mistake.leeway == 1);

  mistake = mistake_in(cut(peck, 4, (cam_Toy){0}, 361, 360));
  EXPECT(mistake.kind == cam_BadSketchInput_toy && mistake.toy.kind == cam_BadInput_roller_radius);
}

// Every reach is tried at every radius, and only fails near the end of the turn.
static void test_a_full_search_is_quick(void) {
  cam_Mark snail[] = {{0, 0, 100}, {313, 50, 100}, {314, 0, 100}};
  clock_t start = clock();
  Result result = cut(snail, 3, bird, 361, 360);
  EXPECT(clock() - start < CLOCKS_PER_SEC / 2);
  EXPECT(is_refused(result, cam_SketchProblem_no_fit) && result.failed.no_fit.reach == 45);
  cam_drop_SketchProblem(&result.failed);
}

// More marks along the peck's lines don't change its cam.
static void test_many_marks(void) {
  static cam_Mark marks[MANY_MARKS + 1];
  for (int i = 0; i <= MANY_MARKS; i++) {
    double angle = 360.0 * i / MANY_MARKS;
    marks[i] = (cam_Mark){angle, fmax(0, fmin(12, fmin(angle, 240 - angle) * 12 / 90)), 0.1};
  }
  EXPECT(is_accepted(cut(marks, MANY_MARKS, bird, 361, 360), 9, 3));
  EXPECT(is_accepted(cut(marks, MANY_MARKS + 1, bird, 361, 360), 9, 3));

  // The last mark is now too tight for any easing.
  marks[MANY_MARKS].leeway = 0.01;
  EXPECT(is_accepted(cut(marks, MANY_MARKS + 1, bird, 361, 360), 33, 0));

  // Its lift now differs from the first, so each reach is tried on two motions.
  marks[MANY_MARKS] = (cam_Mark){360, 0.01, 0.1};
  EXPECT(is_accepted(cut(marks, MANY_MARKS + 1, bird, 361, 360), 9, 3));
}

int main(void) {
  test_accepted();
  test_ending_at_360();
  test_ends_that_differ();
  test_no_fit();
  test_no_reach();
  test_bad_input();
  test_a_full_search_is_quick();
  test_many_marks();
}
