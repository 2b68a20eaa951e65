// A small caller, which reads a logger's lines from standard input and prints what passed.
//
//   survey HOSE_GAP_MM < pulses.log
//
// A line is a Unix time in microseconds, and then A or B for a pulse, or - for the logger's clock
// alone. The survey runs from the first line's time to the last one's. A bad line is reported and
// skipped, and makes the exit status 1.
#define _POSIX_C_SOURCE 200809L
#include <errno.h>
#include <inttypes.h>
#include <stdio.h>
#include <stdlib.h>
#include <string.h>
#include <time.h>
#include "roadtube.h"

#define COUNT(array) (sizeof(array) / sizeof *(array))

// ---- The team's table ----

enum { MOTORBIKE, CAR, VAN, TOWING, TRUCK, SEMI };
static const char *const class_names[] = {"motorbike", "car", "van", "towing", "truck", "semi"};

// A list of the caller's own has a capacity of 0.
#define RANGES(...) ((roadtube_SpacingRange[]){__VA_ARGS__})
#define ROW(id, ...) {.class_id = id, .spacings = {RANGES(__VA_ARGS__), COUNT(RANGES(__VA_ARGS__)), 0}}

static roadtube_ClassRow class_table[] = {
  ROW(MOTORBIKE, {900, 1800}),
  ROW(CAR, {1800, 3200}),
  ROW(VAN, {3200, 4200}),
  ROW(TOWING, {2200, 4200}, {2200, 5500}),
  ROW(TOWING, {2200, 4200}, {2200, 5500}, {600, 1200}),
  ROW(TRUCK, {4200, 7500}),
  ROW(TRUCK, {3000, 6500}, {1000, 1800}),
  ROW(SEMI, {3000, 4500}, {4500, 9000}, {1000, 1800}, {1000, 1800}),
  ROW(SEMI, {3000, 6000}, {1000, 1800}, {5000, 11500}, {1000, 1800}),
};

// ---- Printing ----

static const char *const hose_names[] = {[roadtube_Hose_a] = "A", [roadtube_Hose_b] = "B"};

static const char *const direction_names[] = {
  [roadtube_Direction_a_to_b] = "A>B",
  [roadtube_Direction_b_to_a] = "B>A",
};

static const char *const reliability_names[] = {
  [roadtube_Reliability_hose_failed] = "UNRELIABLE (a hose failed)",
  [roadtube_Reliability_noisy] = "UNRELIABLE (many pulses doubtful)",
  [roadtube_Reliability_partial] = "partial",
  [roadtube_Reliability_reliable] = "reliable",
};

static const char *const bad_time_names[] = {
  [roadtube_BadTime_out_of_range] = "the time is out of range",
  [roadtube_BadTime_in_the_past] = "the time is in the past",
  [roadtube_BadTime_too_far_ahead] = "the time is too far ahead",
};

// Prints the words and then the time, in UTC.
static void print_time(const char *words, int64_t time_us) {
  time_t seconds = time_us / 1000000;
  char text[40];
  strftime(text, sizeof text, "%F %T", gmtime(&seconds));
  printf("%s %s.%03d", words, text, (int)(time_us / 1000 % 1000));
}

static void print_vehicle(const roadtube_Vehicle *vehicle) {
  print_time("vehicle", vehicle->time_us);
  printf(" %s %.1f km/h %s, spacings", direction_names[vehicle->direction], vehicle->speed_kmh,
         vehicle->class_id.is_some ? class_names[vehicle->class_id.value] : "unclassified");
  for (size_t i = 0; i < vehicle->spacings_mm.size; i++) printf(" %.2f", vehicle->spacings_mm.data[i] / 1000.0);
  printf(" m\n");
}

static void print_pulses(const char *kind, roadtube_PulseList pulses) {
  for (size_t i = 0; i < pulses.size; i++) {
    print_time(kind, pulses.data[i].time_us);
    printf(" %s\n", hose_names[pulses.data[i].hose]);
  }
}

static void print_outage(const roadtube_Outage *outage) {
  print_time("outage", outage->from_us);
  print_time(" to", outage->to_us);
  printf(" %s\n", hose_names[outage->hose]);
}

static void print_flow(roadtube_Direction direction, const roadtube_Flow *flow) {
  printf("  %s %" PRId64, direction_names[direction], flow->vehicles);
  if (flow->mean_speed_kmh.is_some) printf(" at %.1f km/h", flow->mean_speed_kmh.value);
  for (size_t i = 0; i < flow->by_class.size; i++) {
    roadtube_ClassCount count = flow->by_class.data[i];
    if (count.vehicles > 0) printf(", %s %" PRId64, class_names[count.class_id], count.vehicles);
  }
  if (flow->unclassified > 0) printf(", unclassified %" PRId64, flow->unclassified);
  printf("\n");
}

static void print_quarter(const roadtube_Quarter *quarter) {
  print_time("quarter", quarter->from_us);
  printf(" %s\n", reliability_names[quarter->reliability]);
  print_flow(roadtube_Direction_a_to_b, &quarter->a_to_b);
  print_flow(roadtube_Direction_b_to_a, &quarter->b_to_a);
}

static void print_and_free(roadtube_Report report) {
  for (size_t i = 0; i < report.vehicles.size; i++) print_vehicle(&report.vehicles.data[i]);
  print_pulses("bounce", report.bounces);
  print_pulses("unexplained", report.unexplained);
  for (size_t i = 0; i < report.outages.size; i++) print_outage(&report.outages.data[i]);
  for (size_t i = 0; i < report.quarters.size; i++) print_quarter(&report.quarters.data[i]);
  roadtube_drop_Report(&report);
}

// ---- The survey ----

typedef struct {
  roadtube_Settings settings;
  bool has_begun;
  roadtube_Counter counter;
} Survey;

static bool parse_line(const char *line, int64_t *time_us, char *kind) {
  char *rest, extra;
  errno = 0;
  *time_us = strtoll(line, &rest, 10);
  return errno == 0 && rest != line && sscanf(rest, " %c %c", kind, &extra) == 1 && strchr("AB-", *kind);
}

// Returns what's wrong with the line, or NULL.
static const char *take_line(Survey *survey, const char *line) {
  int64_t time_us;
  char kind;
  if (!parse_line(line, &time_us, &kind)) return "expected a time, and then A, B or -";

  if (!survey->has_begun) {
    roadtube_CounterOrBadSetting made = roadtube_Counter_new(&survey->settings, time_us);
    if (made.kind == roadtube_CounterOrBadSetting_failed) {
      bool is_bad_time = made.failed.kind == roadtube_BadSetting_bad_start;
      return is_bad_time ? bad_time_names[roadtube_BadTime_out_of_range] : "a setting was refused";
    }
    survey->counter = made.ok;
    survey->has_begun = true;
  }

  roadtube_ReportOrBadTime result =
    kind == '-' ? roadtube_Counter_advance(&survey->counter, time_us)
                : roadtube_Counter_push(&survey->counter, kind == 'A' ? roadtube_Hose_a : roadtube_Hose_b, time_us);
  if (result.kind == roadtube_ReportOrBadTime_failed) return bad_time_names[result.failed];
  print_and_free(result.ok);
  return NULL;
}

int main(int argc, char **argv) {
  char *rest;
  long hose_gap_mm = argc == 2 ? strtol(argv[1], &rest, 10) : 0;
  if (hose_gap_mm < roadtube_min_hose_gap_mm || hose_gap_mm > roadtube_max_hose_gap_mm || *rest) {
    fprintf(stderr, "usage: survey HOSE_GAP_MM < pulses.log, with a gap from %d to %d\n",
            roadtube_min_hose_gap_mm, roadtube_max_hose_gap_mm);
    return 2;
  }

  Survey survey = {.settings = roadtube_default_settings(hose_gap_mm)};
  survey.settings.classes = (roadtube_ClassRowList){class_table, COUNT(class_table), 0};

  int status = 0;
  char *line = NULL;
  size_t capacity = 0;
  for (long number = 1; getline(&line, &capacity, stdin) != -1; number++) {
    const char *problem = take_line(&survey, line);
    if (problem) {
      fprintf(stderr, "line %ld: %s\n", number, problem);
      status = 1;
    }
  }
  free(line);

  if (survey.has_begun) print_and_free(roadtube_Counter_finish((roadtube_CounterTaken){&survey.counter}));
  if (ferror(stdin) || fflush(stdout) != 0) {
    perror("survey");
    return 1;
  }
  return status;
}
