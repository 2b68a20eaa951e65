// A small caller, which reads a logger's lines from standard input and prints what passed.
//
//   survey HOSE_GAP_MM [UTC_OFFSET_MIN [MAX_SILENCE_MIN]] < pulses.log
//
// A line is a Unix time in microseconds, and then A or B for a pulse, or - for the logger's clock
// alone. The survey runs from the first line's time to the last one's. A bad line is reported and
// skipped, and makes the exit status 1. Days and the summary are printed in local time, and all else
// on the logger's clock.
#define _POSIX_C_SOURCE 200809L
#include <errno.h>
#include <inttypes.h>
#include <stdio.h>
#include <stdlib.h>
#include <string.h>
#include <time.h>
#include "roadtube.h"

#define COUNT(array) (sizeof(array) / sizeof *(array))
#define MINUTE_US INT64_C(60000000)

// ---- The team's table ----

enum { MOTORBIKE, CAR, VAN, TOWING, TRUCK, SEMI };
static const char *const class_names[] = {"motorbike", "car", "van", "towing", "truck", "semi"};

// A list of the caller's own has a capacity of 0.
#define RANGES(...) ((roadtube_SpacingRange[]){__VA_ARGS__})
#define ROW(id, ...) {.class_id = id, .spacings = {RANGES(__VA_ARGS__), COUNT(RANGES(__VA_ARGS__)), 0}}

static roadtube_ClassRow class_table[] = {
  ROW(MOTORBIKE, {900, 1800}),
  ROW(CAR, {1800, 3200}),
  ROW(VAN, {3200, 4200}),
  ROW(TOWING, {2200, 4200}, {2200, 5500}),
  ROW(TOWING, {2200, 4200}, {2200, 5500}, {600, 1200}),
  ROW(TRUCK, {4200, 7500}),
  ROW(TRUCK, {3000, 6500}, {1000, 1800}),
  ROW(SEMI, {3000, 4500}, {4500, 9000}, {1000, 1800}, {1000, 1800}),
  ROW(SEMI, {3000, 6000}, {1000, 1800}, {5000, 11500}, {1000, 1800}),
};

// ---- Printing ----

static const char *const hose_names[] = {[roadtube_Hose_a] = "A", [roadtube_Hose_b] = "B"};

static const char *const direction_names[] = {
  [roadtube_Direction_a_to_b] = "A>B",
  [roadtube_Direction_b_to_a] = "B>A",
};

static const char *const reliability_names[] = {
  [roadtube_Reliability_hose_failed] = "UNRELIABLE (a hose failed)",
  [roadtube_Reliability_silent] = "UNRELIABLE (both hoses silent)",
  [roadtube_Reliability_noisy] = "UNRELIABLE (many pulses doubtful)",
  [roadtube_Reliability_partial] = "partial",
  [roadtube_Reliability_reliable] = "reliable",
};

static const char *const bad_time_names[] = {
  [roadtube_BadTime_out_of_range] = "the time is out of range",
  [roadtube_BadTime_in_the_past] = "the time is in the past",
  [roadtube_BadTime_too_far_ahead] = "the time is too far ahead",
};

// Prints the words and then the time, offset_min ahead of UTC.
static void print_local_time(const char *words, int64_t time_us, int offset_min) {
  time_t seconds = time_us / 1000000 + offset_min * 60;
  char text[40];
  strftime(text, sizeof text, "%F %T", gmtime(&seconds));
  printf("%s %s.%03d", words, text, (int)(time_us / 1000 % 1000));
}

static void print_time(const char *words, int64_t time_us) { print_local_time(words, time_us, 0); }

static void print_vehicle(const roadtube_Vehicle *vehicle) {
  print_time("vehicle", vehicle->time_us);
  printf(" %s %.1f km/h %s, spacings", direction_names[vehicle->direction], vehicle->speed_kmh,
         vehicle->class_id.is_some ? class_names[vehicle->class_id.value] : "unclassified");
  for (size_t i = 0; i < vehicle->spacings_mm.size; i++) printf(" %.2f", vehicle->spacings_mm.data[i] / 1000.0);
  printf(" m\n");
}

static void print_pulses(const char *kind, roadtube_PulseList pulses) {
  for (size_t i = 0; i < pulses.size; i++) {
    print_time(kind, pulses.data[i].time_us);
    printf(" %s\n", hose_names[pulses.data[i].hose]);
  }
}

static void print_outage(const roadtube_Outage *outage) {
  print_time("outage", outage->from_us);
  print_time(" to", outage->to_us);
  printf(" %s\n", hose_names[outage->hose]);
}

static void print_classes(roadtube_ClassCountList by_class, int64_t unclassified) {
  for (size_t i = 0; i < by_class.size; i++) {
    roadtube_ClassCount count = by_class.data[i];
    if (count.vehicles > 0) printf(", %s %" PRId64, class_names[count.class_id], count.vehicles);
  }
  if (unclassified > 0) printf(", unclassified %" PRId64, unclassified);
  printf("\n");
}

static void print_flow(roadtube_Direction direction, const roadtube_Flow *flow) {
  printf("  %s %" PRId64, direction_names[direction], flow->vehicles);
  if (flow->mean_speed_kmh.is_some) printf(" at %.1f km/h", flow->mean_speed_kmh.value);
  print_classes(flow->by_class, flow->unclassified);
}

static void print_quarter(const roadtube_Quarter *quarter) {
  print_time("quarter", quarter->from_us);
  printf(" %s\n", reliability_names[quarter->reliability]);
  print_flow(roadtube_Direction_a_to_b, &quarter->a_to_b);
  print_flow(roadtube_Direction_b_to_a, &quarter->b_to_a);
}

static void print_time_of_day(const char *words, int minutes) {
  printf("%s %02d:%02d", words, minutes / 60, minutes % 60);
}

static void print_speed(roadtube_Direction direction, roadtube_IntOrNone kmh) {
  printf("  %s 85th percentile", direction_names[direction]);
  if (kmh.is_some) printf(" %" PRId64 " km/h\n", kmh.value);
  else printf(" none\n");
}

static void print_day_flow(roadtube_Direction direction, const roadtube_DayFlow *flow) {
  printf("  %s %" PRId64, direction_names[direction], flow->vehicles);
  print_classes(flow->by_class, flow->unclassified);
  print_speed(direction, flow->speed_85th_kmh);
}

static void print_peak(const char *half, roadtube_PeakHourOrNone peak) {
  printf("  %s peak", half);
  if (peak.is_some) {
    print_time_of_day("", peak.value.start_min);
    printf(" with %" PRId64 "\n", peak.value.vehicles);
  } else {
    printf(" none\n");
  }
}

static void print_day(const roadtube_Day *day, int offset_min) {
  print_local_time("day", day->from_us, offset_min);
  print_local_time(" to", day->to_us, offset_min);
  if (day->complete) printf(" local time, complete\n");
  else printf(" local time, INCOMPLETE (%" PRId64 " of %d quarters are reliable, and only those are counted)\n",
              day->reliable_quarters, roadtube_quarters_per_day);
  print_day_flow(roadtube_Direction_a_to_b, &day->a_to_b);
  print_day_flow(roadtube_Direction_b_to_a, &day->b_to_a);
  print_peak("morning", day->morning_peak);
  print_peak("afternoon", day->afternoon_peak);
}

// Each mean has a line, and so does each run of times that lack one.
static void print_means(roadtube_AverageQuarterList times) {
  for (size_t i = 0; i < times.size; i++) {
    roadtube_AverageQuarter at = times.data[i];
    if (at.mean.is_some) {
      print_time_of_day(" ", i * roadtube_quarter_min);
      printf(" A>B %.2f, B>A %.2f, from %" PRId64 " quarter%s\n", at.mean.value.a_to_b, at.mean.value.b_to_a,
             at.reliable_quarters, at.reliable_quarters == 1 ? "" : "s");
    } else {
      print_time_of_day("  no mean from", i * roadtube_quarter_min);
      while (i + 1 < times.size && !times.data[i + 1].mean.is_some) i++;
      print_time_of_day(" to", (i + 1) * roadtube_quarter_min);
      printf("\n");
    }
  }
}

static void print_average_flow(roadtube_Direction direction, const roadtube_AverageFlow *flow) {
  printf("  %s %.2f", direction_names[direction], flow->vehicles);
  for (size_t i = 0; i < flow->by_class.size; i++) {
    roadtube_ClassMean mean = flow->by_class.data[i];
    if (mean.vehicles > 0) printf(", %s %.2f", class_names[mean.class_id], mean.vehicles);
  }
  if (flow->unclassified > 0) printf(", unclassified %.2f", flow->unclassified);
  printf("\n");
}

static void print_average_peak(const char *half, roadtube_AveragePeakHourOrNone peak) {
  printf("  %s peak", half);
  if (peak.is_some) {
    print_time_of_day("", peak.value.start_min);
    printf(" with %.2f\n", peak.value.vehicles);
  } else {
    printf(" none\n");
  }
}

static void print_average(const char *title, const roadtube_AverageDay *average) {
  if (average->totals.is_some) {
    printf("%s in local time\n", title);
    print_average_flow(roadtube_Direction_a_to_b, &average->totals.value.a_to_b);
    print_average_flow(roadtube_Direction_b_to_a, &average->totals.value.b_to_a);
  } else {
    printf("%s in local time, INCOMPLETE (no totals, since some times have no mean)\n", title);
  }
  print_average_peak("morning", average->morning_peak);
  print_average_peak("afternoon", average->afternoon_peak);
  print_means(average->times);
}

static void print_summary(const roadtube_Summary *summary) {
  print_average("average weekday", &summary->weekday);
  print_average("average weekend day", &summary->weekend);

  roadtube_MeanTrafficOrNone daily = summary->average_daily_traffic;
  printf("summary of the reliable quarters\n  average daily traffic");
  if (daily.is_some) printf(" A>B %.2f, B>A %.2f\n", daily.value.a_to_b, daily.value.b_to_a);
  else printf(" none (it needs the totals of both averages)\n");
  print_speed(roadtube_Direction_a_to_b, summary->a_to_b_speed_85th_kmh);
  print_speed(roadtube_Direction_b_to_a, summary->b_to_a_speed_85th_kmh);
}

static void print_and_free(roadtube_Report report, int offset_min) {
  for (size_t i = 0; i < report.vehicles.size; i++) print_vehicle(&report.vehicles.data[i]);
  print_pulses("bounce", report.bounces);
  print_pulses("unexplained", report.unexplained);
  for (size_t i = 0; i < report.outages.size; i++) print_outage(&report.outages.data[i]);
  for (size_t i = 0; i < report.quarters.size; i++) print_quarter(&report.quarters.data[i]);
  for (size_t i = 0; i < report.days.size; i++) print_day(&report.days.data[i], offset_min);
  if (report.summary.is_some) print_summary(&report.summary.value);
  roadtube_drop_Report(&report);
}

// ---- The survey ----

typedef struct {
  roadtube_Settings settings;
  bool has_begun;
  roadtube_Counter counter;
} Survey;

static bool parse_line(const char *line, int64_t *time_us, char *kind) {
  char *rest, extra;
  errno = 0;
  *time_us = strtoll(line, &rest, 10);
  return errno == 0 && rest != line && sscanf(rest, " %c %c", kind, &extra) == 1 && strchr("AB-", *kind);
}

// Returns what's wrong with the line, or NULL.
static const char *take_line(Survey *survey, const char *line, size_t size) {
  // Parsing would stop at one, and lose the rest.
  if (memchr(line, 0, size)) return "it has a zero byte";

  int64_t time_us;
  char kind;
  if (!parse_line(line, &time_us, &kind)) return "expected a time, and then A, B or -";

  if (!survey->has_begun) {
    roadtube_CounterOrBadSetting made = roadtube_Counter_new(&survey->settings, time_us);
    if (made.kind == roadtube_CounterOrBadSetting_failed) {
      bool is_bad_time = made.failed.kind == roadtube_BadSetting_bad_start;
      return is_bad_time ? bad_time_names[roadtube_BadTime_out_of_range] : "a setting was refused";
    }
    survey->counter = made.ok;
    survey->has_begun = true;
  }

  roadtube_ReportOrBadTime result =
    kind == '-' ? roadtube_Counter_advance(&survey->counter, time_us)
                : roadtube_Counter_push(&survey->counter, kind == 'A' ? roadtube_Hose_a : roadtube_Hose_b, time_us);
  if (result.kind == roadtube_ReportOrBadTime_failed) return bad_time_names[result.failed];
  print_and_free(result.ok, survey->settings.utc_offset_min);
  return NULL;
}

static bool parse_number(const char *text, long least, long most, long *number) {
  char *rest;
  *number = strtol(text, &rest, 10);
  return rest != text && !*rest && least <= *number && *number <= most;
}

static bool parse_offset(const char *text, long *offset_min) {
  return parse_number(text, roadtube_min_utc_offset_min, roadtube_max_utc_offset_min, offset_min) &&
         *offset_min % roadtube_quarter_min == 0;
}

static bool parse_max_silence(const char *text, long *minutes) {
  return parse_number(text, 0, roadtube_max_silence_limit_us / MINUTE_US, minutes) &&
         (*minutes == 0 || *minutes >= roadtube_min_silence_limit_us / MINUTE_US);
}

int main(int argc, char **argv) {
  long hose_gap_mm, offset_min = 0, max_silence_min = 0;
  if (argc < 2 || argc > 4 ||
      !parse_number(argv[1], roadtube_min_hose_gap_mm, roadtube_max_hose_gap_mm, &hose_gap_mm) ||
      (argc >= 3 && !parse_offset(argv[2], &offset_min)) ||
      (argc == 4 && !parse_max_silence(argv[3], &max_silence_min))) {
    fprintf(stderr,
            "usage: survey HOSE_GAP_MM [UTC_OFFSET_MIN [MAX_SILENCE_MIN]] < pulses.log,\n"
            "with a gap from %d to %d, an offset that's a multiple of %d from %d to %d,\n"
            "and a limit on a silence from %d to %d, or 0 for no limit\n",
            roadtube_min_hose_gap_mm, roadtube_max_hose_gap_mm, roadtube_quarter_min,
            roadtube_min_utc_offset_min, roadtube_max_utc_offset_min,
            (int)(roadtube_min_silence_limit_us / MINUTE_US), (int)(roadtube_max_silence_limit_us / MINUTE_US));
    return 2;
  }

  Survey survey = {.settings = roadtube_default_settings(hose_gap_mm)};
  survey.settings.classes = (roadtube_ClassRowList){class_table, COUNT(class_table), 0};
  survey.settings.utc_offset_min = offset_min;
  survey.settings.max_silence_us = max_silence_min * MINUTE_US;

  int status = 0;
  char *line = NULL;
  size_t capacity = 0;
  ssize_t size;
  for (long number = 1; (size = getline(&line, &capacity, stdin)) != -1; number++) {
    const char *problem = take_line(&survey, line, size);
    if (problem) {
      fprintf(stderr, "line %ld: %s\n", number, problem);
      status = 1;
    }
  }
  free(line);

  if (survey.has_begun) print_and_free(roadtube_Counter_finish((roadtube_CounterTaken){&survey.counter}), offset_min);
  if (ferror(stdin) || fflush(stdout) != 0) {
    perror("survey");
    return 1;
  }
  return status;
}
