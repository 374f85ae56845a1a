// Tests that need the built library: a line as long as the Trans-Alaska Pipeline, and long stiff
// curves against a reference in quadruple precision.
#include <math.h>
#include <stdio.h>
#include <stdlib.h>
#include <string.h>
#include <time.h>
#include "pipebend.h"

enum { MAX_POINTS = 1300000 };

typedef struct {
  double distances[MAX_POINTS], heights[MAX_POINTS], errors[MAX_POINTS];
  size_t size;
} Points;

// Both years' surveys, and the arrays that comparing them fills.
typedef struct {
  Points before, after;
  double stations[2 * MAX_POINTS], changes[2 * MAX_POINTS];
} Line;

static void expect(bool is_true, const char *what) {
  if (is_true) return;
  printf("FAILED: %s\n", what);
  exit(1);
}

static double normal(void) { return sqrt(-2 * log(1 - drand48())) * cos(2 * M_PI * drand48()); }

// Surveys a shape about once a meter, with errors of 1 to 3 mm.
static void survey(Points *points, size_t size, double (*shape)(double)) {
  points->size = size;
  for (size_t i = 0; i < size; i++) {
    points->distances[i] = i + 0.9 * drand48();
    points->errors[i] = 0.001 + 0.002 * drand48();
    points->heights[i] = shape(points->distances[i]) + points->errors[i] * normal();
  }
}

static pipebend_Survey as_survey(const Points *points) {
  size_t size = points->size;
  return (pipebend_Survey){{points->distances, size}, {points->heights, size}, {points->errors, size}};
}

// The caller frees it.
static Line *new_line(void) {
  Line *line = calloc(1, sizeof *line);
  expect(line, "there's enough memory");
  return line;
}

static pipebend_Report compare(Line *line, double max_change, double piece_length) {
  pipebend_Survey before = as_survey(&line->before), after = as_survey(&line->after);
  pipebend_Limits limits = {.max_change = max_change, .max_gap = 10, .piece_length = piece_length};
  pipebend_ReportOrProblem result = pipebend_compare(&before, &after, &limits,
    (pipebend_MutableF64Slice){line->stations, 2 * MAX_POINTS}, (pipebend_MutableF64Slice){line->changes, 2 * MAX_POINTS});
  expect(result.kind == pipebend_ReportOrProblem_ok, "the surveys are accepted");
  return result.ok;
}

static double seconds_since(clock_t start) { return (double)(clock() - start) / CLOCKS_PER_SEC; }

static double terrain(double x) { return 700 + 600 * sin(x / 150000) + 5 * sin(x / 400) + 0.4 * sin(x / 45); }

// A sag every 100 km, from 50 km on, whose curvature at the bottom is 0.003.
static double settled(double x) {
  double z = (fmod(x, 100000) - 50000) / 10;
  return terrain(x) - 0.3 * exp(-z * z / 2);
}

static Line *new_settled_line(size_t size) {
  Line *line = new_line();
  survey(&line->before, size, terrain);
  survey(&line->after, size, settled);
  return line;
}

static void test_sags_without_pieces(Line *line) {
  pipebend_Report report = compare(line, 0.0015, 0);

  size_t found = 0;
  for (size_t i = 0; i < report.stretches.size; i++) {
    pipebend_Stretch stretch = report.stretches.data[i];
    if (stretch.verdict != pipebend_Verdict_flagged) continue;
    double center = 50000 + 100000.0 * found++;
    expect(center - 20 < stretch.start && stretch.start < center, "a flag starts just before a sag");
    expect(center < stretch.end && stretch.end < center + 20, "a flag ends just after a sag");
  }
  expect(found == line->after.size / 100000, "every sag is flagged");
  pipebend_drop_Report(&report);
}

static void test_sags_in_pieces(Line *line) {
  clock_t start = clock();
  pipebend_Report whole = compare(line, 0.0015, 0);
  double whole_seconds = seconds_since(start);
  pipebend_drop_Report(&whole);

  start = clock();
  pipebend_Report report = compare(line, 0.0015, 100);
  double seconds = seconds_since(start);
  printf("%zu points took %.2f s without pieces, and %.2f s with them\n", line->after.size, whole_seconds, seconds);
  expect(seconds <= 4 * whole_seconds, "pieces take at most four times as long");
  expect(report.pieces.size == line->after.size / 100, "every piece is listed");

  // Short pieces raise stray flags too, so only the sags' own are counted.
  size_t found = 0;
  for (size_t i = 0; i < report.stretches.size; i++) {
    pipebend_Stretch stretch = report.stretches.data[i];
    double center = 50000 + 100000.0 * found;
    if (stretch.verdict == pipebend_Verdict_flagged && stretch.start < center && center < stretch.end) found++;
  }
  expect(found == line->after.size / 100000, "every sag is flagged");
  pipebend_drop_Report(&report);
}

static void test_tilt_of_the_whole_line(void) {
  Line *line = new_line();
  Points *after = &line->after;
  survey(&line->before, MAX_POINTS, settled);
  *after = line->before;
  for (size_t i = 0; i < after->size; i++) after->heights[i] += 0.001 * after->distances[i] - 3.7;
  pipebend_Report report = compare(line, 1e-13, 0);
  expect(report.stretches.size == 3 && report.stretches.data[1].verdict == pipebend_Verdict_acceptable,
    "a tilt shows no bending beyond rounding");
  pipebend_drop_Report(&report);
  free(line);
}

typedef _Float128 Quad;

// Solves Reinsch's five-diagonal equations for the curvatures, by plain Gaussian elimination.
// Row j has the coefficients of curvatures j to j + 2, and then the right-hand side.
static Quad *reference_curvatures(const Points *points, double smoothness) {
  size_t size = points->size;
  const double *x = points->distances;
  Quad(*q)[3] = calloc(size + 2, sizeof *q), (*rows)[4] = calloc(size + 2, sizeof *rows);
  Quad *curvatures = calloc(size + 2, sizeof *curvatures);
  expect(q && rows && curvatures, "there's enough memory");

  for (size_t j = 1; j < size - 1; j++) {
    Quad left = (Quad)x[j] - x[j - 1], right = (Quad)x[j + 1] - x[j];
    q[j][0] = 1 / left, q[j][1] = -1 / left - 1 / right, q[j][2] = 1 / right;
    rows[j][0] = (left + right) / 3, rows[j][1] = right / 6;
  }
  for (size_t j = 1; j < size - 1; j++) {
    for (int k = 0; k < 3; k++) {
      Quad error = points->errors[j - 1 + k];
      for (int ahead = 0; ahead <= k; ahead++) rows[j][ahead] += smoothness * error * error * q[j][k] * q[j + ahead][k - ahead];
      rows[j][3] += q[j][k] * points->heights[j - 1 + k];
    }
  }
  for (size_t j = 1; j < size - 1; j++) {
    for (int below = 1; below < 3; below++) {
      Quad factor = rows[j][below] / rows[j][0];
      for (int k = below; k < 3; k++) rows[j + below][k - below] -= factor * rows[j][k];
      rows[j + below][3] -= factor * rows[j][3];
    }
  }
  for (size_t j = size - 2; j >= 1; j--) {
    curvatures[j] = (rows[j][3] - rows[j][1] * curvatures[j + 1] - rows[j][2] * curvatures[j + 2]) / rows[j][0];
  }

  free(q);
  free(rows);
  return curvatures;
}

static double gentle(double x) { return 700 + 0.01 * x + 0.01 * sin(x / 20000); }

// This curve is smoothed over thousands of points, and some of them are a millimeter apart.
static void test_precision_of_a_stiff_curve(void) {
  Line *line = new_line();
  Points *after = &line->after;
  survey(after, 100000, gentle);
  for (size_t i = 100; i < after->size; i += 100) {
    after->distances[i] = after->distances[i - 1] + 0.001;
    after->heights[i] = gentle(after->distances[i]) + after->errors[i] * normal();
  }
  line->before = *after;
  for (size_t i = 0; i < after->size; i++) line->before.heights[i] = 0;

  pipebend_Report report = compare(line, 1, 0);
  expect(report.smoothness.value > 1e18, "the curve is stiff");
  // Two years' errors give each point half the weight of one.
  Quad *wanted = reference_curvatures(after, 2 * report.smoothness.value);
  double largest = 0.01 / 20000 / 20000;
  for (size_t i = 1; i < after->size - 1; i++) {
    expect(fabs(line->changes[i] - (double)wanted[i]) <= 1e-7 * largest, "each curvature has seven digits right");
  }
  free(wanted);
  pipebend_drop_Report(&report);
  free(line);
}

// With the argument `pieces`, this also runs the longest line in pieces.
int main(int argc, char **argv) {
  srand48(1);
  test_precision_of_a_stiff_curve();
  test_tilt_of_the_whole_line();

  Line *longest = new_settled_line(MAX_POINTS);
  test_sags_without_pieces(longest);
  if (argc > 1 && strcmp(argv[1], "pieces") == 0) test_sags_in_pieces(longest);
  free(longest);

  Line *shorter = new_settled_line(200000);
  test_sags_without_pieces(shorter);
  test_sags_in_pieces(shorter);
  free(shorter);
}
