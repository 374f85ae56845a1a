// A small caller. It reads two surveys, and prints the verdict on each stretch of the line,
// and then the points that are unexplained.
// Each line of a survey file has a distance, a height and an error between blanks, or starts with #.
#include <ctype.h>
#include <math.h>
#include <stdio.h>
#include <stdlib.h>
#include "pipebend.h"

typedef struct {
  double *distances, *heights, *errors;
  size_t size, capacity;
} Points;

static _Noreturn void give_up(const char *what) {
  perror(what);
  exit(EXIT_FAILURE);
}

static double *resize(double *numbers, size_t size) {
  numbers = realloc(numbers, (size ? size : 1) * sizeof *numbers);
  if (!numbers) give_up("bends");
  return numbers;
}

static void add_point(Points *points, double distance, double height, double error) {
  if (points->size == points->capacity) {
    points->capacity = 2 * points->capacity + 64;
    points->distances = resize(points->distances, points->capacity);
    points->heights = resize(points->heights, points->capacity);
    points->errors = resize(points->errors, points->capacity);
  }
  points->distances[points->size] = distance;
  points->heights[points->size] = height;
  points->errors[points->size++] = error;
}

static const char *skip_blanks(const char *text) {
  while (isspace((unsigned char)*text)) text++;
  return text;
}

// Reads three numbers that fill a line. Each has to end at a blank, or 1+00 would be two of them.
static bool parse_point(const char *text, const char *line_end, double numbers[3]) {
  for (int i = 0; i < 3; i++) {
    char *end;
    numbers[i] = strtod(text, &end);
    if (end == text || (end != line_end && !isspace((unsigned char)*end))) return false;
    text = end;
  }
  return skip_blanks(text) == line_end;
}

static Points read_points(const char *path) {
  FILE *file = fopen(path, "r");
  if (!file) give_up(path);

  Points points = {0};
  char *line = NULL;
  size_t line_capacity = 0;
  ssize_t length;
  for (size_t number = 1; (length = getline(&line, &line_capacity, file)) >= 0; number++) {
    const char *text = skip_blanks(line), *line_end = line + length;
    if (text == line_end || *text == '#') continue;

    double numbers[3];
    if (!parse_point(text, line_end, numbers)) {
      fprintf(stderr, "%s:%zu: expected a distance, a height and an error\n", path, number);
      exit(EXIT_FAILURE);
    }
    add_point(&points, numbers[0], numbers[1], numbers[2]);
  }
  if (!feof(file)) give_up(path);

  free(line);
  fclose(file);
  return points;
}

static void free_points(Points *points) {
  free(points->distances);
  free(points->heights);
  free(points->errors);
}

static pipebend_Survey as_survey(const Points *points) {
  return (pipebend_Survey){
    .distances = {points->distances, points->size},
    .heights = {points->heights, points->size},
    .errors = {points->errors, points->size},
  };
}

static double read_number(const char *text) {
  char *end;
  double number = strtod(text, &end);
  if (end != text && *end == '\0') return number;
  fprintf(stderr, "%s isn't a number\n", text);
  exit(EXIT_FAILURE);
}

static void print_stretch(const pipebend_Stretch *stretch, const double *stations, const double *changes) {
  printf("%10.2f to %10.2f  ", stretch->start, stretch->end);
  if (stretch->verdict == pipebend_Verdict_unknown) {
    puts("unknown");
    return;
  }

  // A flagged stretch may have stations whose change is NaN.
  int64_t peak = stretch->first_station;
  for (int64_t k = peak; k <= stretch->last_station; k++) {
    if (isnan(changes[peak]) || fabs(changes[k]) > fabs(changes[peak])) peak = k;
  }
  const char *verdict = stretch->verdict == pipebend_Verdict_flagged ? "FLAGGED" : "acceptable";
  printf("%-10s  largest change %+.2e at %.2f\n", verdict, changes[peak], stations[peak]);
}

int main(int argc, char **argv) {
  if (argc < 5 || argc > 7) {
    fputs("usage: bends BEFORE AFTER MAX_CHANGE MAX_GAP [PIECE_LENGTH [JOINING_DISTANCE]]\n", stderr);
    return EXIT_FAILURE;
  }

  pipebend_Limits limits = {.max_change = read_number(argv[3]), .max_gap = read_number(argv[4])};
  if (argc > 5) limits.piece_length = read_number(argv[5]);
  if (argc > 6) limits.joining_distance = read_number(argv[6]);
  Points earlier = read_points(argv[1]), later = read_points(argv[2]);
  pipebend_Survey before = as_survey(&earlier), after = as_survey(&later);

  size_t room = earlier.size + later.size;
  pipebend_MutableF64Slice stations = {resize(NULL, room), room}, changes = {resize(NULL, room), room};
  pipebend_ReportOrProblem result = pipebend_compare(&before, &after, &limits, stations, changes);

  int status = EXIT_SUCCESS;
  if (result.kind == pipebend_ReportOrProblem_ok) {
    for (size_t i = 0; i < result.ok.stretches.size; i++) {
      print_stretch(&result.ok.stretches.data[i], stations.data, changes.data);
    }
    for (size_t i = 0; i < result.ok.unexplained.size; i++) {
      pipebend_Unexplained point = result.ok.unexplained.data[i];
      printf("%10.2f  unexplained  miss %+.2e\n", point.distance, point.miss);
    }
    pipebend_drop_Report(&result.ok);
  } else {
    pipebend_Text message = pipebend_describe(&result.failed);
    fprintf(stderr, "%.*s\n", (int)message.size, message.data);
    pipebend_drop_Text(&message);
    status = EXIT_FAILURE;
  }

  free(stations.data);
  free(changes.data);
  free_points(&earlier);
  free_points(&later);
  if (fflush(stdout) != 0) give_up("bends");
  return status;
}
