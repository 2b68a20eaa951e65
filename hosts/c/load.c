// Tests the library from C at full size: a week on a busy road, ten years on a quiet one and on a
// silent one, hoses that chatter up to a thousand times a second, and bursts. It also checks that
// memory doesn't grow as a survey goes on.
#include <math.h>
#include <stdio.h>
#include <stdlib.h>
#include <sys/resource.h>
#include <time.h>
#include "roadtube.h"

#define EXPECT(condition) \
  do { \
    if (!(condition)) { \
      printf("FAILED at line %d: %s\n", __LINE__, #condition); \
      exit(1); \
    } \
  } while (0)

static const int64_t SECOND = 1000000, START = 1799308800000000;  // 2027-01-07 08:00 UTC

typedef struct {
  roadtube_Counter counter;
  clock_t began;
  int64_t pushed, reported, vehicles, totaled, quarters, reliable_quarters, silent_quarters;
  int64_t complete_days, in_days, in_reliable_quarters;
  roadtube_MeanTrafficOrNone daily_traffic;
} Run;

static Run begin(int64_t hose_gap_mm, int64_t bounce_us, int64_t max_silence_us) {
  roadtube_SpacingRange wheelbase = {.min_mm = 1800, .max_mm = 3200};
  roadtube_ClassRow car = {.class_id = 1, .spacings = {&wheelbase, 1, 0}};
  roadtube_Settings settings = roadtube_default_settings(hose_gap_mm);
  settings.classes = (roadtube_ClassRowList){&car, 1, 0};
  settings.bounce_us = bounce_us;
  settings.max_silence_us = max_silence_us;

  // The table is copied, so it doesn't have to outlive this call.
  roadtube_CounterOrBadSetting made = roadtube_Counter_new(&settings, START);
  EXPECT(made.kind == roadtube_CounterOrBadSetting_ok);
  return (Run){.counter = made.ok, .began = clock()};
}

static void tally(Run *run, roadtube_Report report) {
  run->vehicles += report.vehicles.size;
  run->reported += report.bounces.size + report.unexplained.size;
  for (size_t i = 0; i < report.vehicles.size; i++) run->reported += 2 * report.vehicles.data[i].axles.size;
  for (size_t i = 0; i < report.quarters.size; i++) {
    const roadtube_Quarter *quarter = &report.quarters.data[i];
    run->quarters++;
    run->reliable_quarters += quarter->reliability == roadtube_Reliability_reliable;
    run->silent_quarters += quarter->reliability == roadtube_Reliability_silent;
    run->totaled += quarter->a_to_b.vehicles + quarter->b_to_a.vehicles;
    if (quarter->reliability == roadtube_Reliability_reliable) {
      run->in_reliable_quarters += quarter->a_to_b.vehicles + quarter->b_to_a.vehicles;
    }
  }
  for (size_t i = 0; i < report.days.size; i++) {
    const roadtube_Day *day = &report.days.data[i];
    run->complete_days += day->complete;
    run->in_days += day->a_to_b.vehicles + day->b_to_a.vehicles;
  }
  if (report.summary.is_some) run->daily_traffic = report.summary.value.average_daily_traffic;
  roadtube_drop_Report(&report);
}

static void push(Run *run, roadtube_Hose hose, int64_t elapsed_us) {
  roadtube_ReportOrBadTime result = roadtube_Counter_push(&run->counter, hose, START + elapsed_us);
  EXPECT(result.kind == roadtube_ReportOrBadTime_ok);
  run->pushed++;
  tally(run, result.ok);
}

static void advance(Run *run, int64_t elapsed_us) {
  roadtube_ReportOrBadTime result = roadtube_Counter_advance(&run->counter, START + elapsed_us);
  EXPECT(result.kind == roadtube_ReportOrBadTime_ok);
  tally(run, result.ok);
}

static double seconds_taken(const Run *run) { return (double)(clock() - run->began) / CLOCKS_PER_SEC; }

static void finish(Run *run, int64_t elapsed_us, const char *title) {
  advance(run, elapsed_us);
  tally(run, roadtube_Counter_finish((roadtube_CounterTaken){&run->counter}));

  EXPECT(run->reported == run->pushed);
  EXPECT(run->totaled == run->vehicles);
  EXPECT(run->in_days == run->in_reliable_quarters);
  printf("%s: %lld pulses, %lld vehicles, %.2f s\n", title, (long long)run->pushed, (long long)run->vehicles,
         seconds_taken(run));
}

static long peak_kilobytes(void) {
  struct rusage usage;
  getrusage(RUSAGE_SELF, &usage);
  return usage.ru_maxrss;
}

// The code that ends a survey and prints takes up to 500 KB once it has run. So this runs it before
// any memory is measured, or it would look like growth.
static void test_empty_survey(void) {
  Run run = begin(1000, 20000, 0);
  finish(&run, 900 * SECOND, "an empty quarter");
  EXPECT(run.quarters == 1 && run.reliable_quarters == 1);
}

// A car every two seconds, day and night, in a random direction and at 40 to 70 km/h.
static void test_busy_week(void) {
  const int64_t day = 24 * 3600 * SECOND;
  Run run = begin(1000, 20000, 0);
  long after_a_day = 0;
  for (int64_t now = 0; now < 7 * day; now += 2 * SECOND) {
    roadtube_Hose first = rand() % 2 ? roadtube_Hose_a : roadtube_Hose_b;
    roadtube_Hose second = first == roadtube_Hose_a ? roadtube_Hose_b : roadtube_Hose_a;
    int64_t meter_us = 3600000 / (40 + rand() % 31), wheelbase_us = meter_us * (23 + rand() % 8) / 10;
    push(&run, first, now);
    push(&run, first, now + 8000);
    push(&run, second, now + meter_us);
    push(&run, first, now + wheelbase_us);
    push(&run, second, now + wheelbase_us + meter_us);
    if (now == day) after_a_day = peak_kilobytes();
  }

  finish(&run, 7 * day, "a busy week");
  EXPECT(run.vehicles == 7 * 24 * 1800);
  EXPECT(run.quarters == 7 * 24 * 4 && run.reliable_quarters == run.quarters);
  EXPECT(peak_kilobytes() - after_a_day < 2048);
  EXPECT(run.complete_days == 6 && run.daily_traffic.is_some);
  EXPECT(fabs(run.daily_traffic.value.a_to_b + run.daily_traffic.value.b_to_a - 24 * 1800) < 1e-6);
}

// A car an hour, with the summary asked for every day.
static void test_quiet_decade(void) {
  const int64_t hour = 3600 * SECOND, days = 3650;
  Run run = begin(1000, 20000, 0);
  long after_a_week = 0;
  for (int64_t now = 0; now < days * 24 * hour; now += hour) {
    push(&run, roadtube_Hose_a, now);
    push(&run, roadtube_Hose_b, now + 72000);
    push(&run, roadtube_Hose_a, now + 194400);
    push(&run, roadtube_Hose_b, now + 266400);
    if (now == 7 * 24 * hour) after_a_week = peak_kilobytes();
    if (now % (24 * hour) == 0) {
      roadtube_Summary summary = roadtube_Counter_summary(&run.counter);
      EXPECT(now == 0 || summary.a_to_b_speed_85th_kmh.value == 50);
      roadtube_drop_Summary(&summary);
    }
  }

  finish(&run, days * 24 * hour, "a quiet decade");
  EXPECT(run.complete_days == days - 1);
  EXPECT(run.daily_traffic.is_some && run.daily_traffic.value.a_to_b == 24);
  EXPECT(peak_kilobytes() - after_a_week < 512);
}

// Five years in which every pause is a long silence, and then five with no pulse at all.
static void test_silent_decade(void) {
  const int64_t hour = 3600 * SECOND, hours = 3650 * 24;
  Run run = begin(1000, 20000, roadtube_min_silence_limit_us);
  long after_a_week = 0;
  for (int64_t now = 0; now < hours * hour; now += hour) {
    advance(&run, now);
    EXPECT(run.quarters == 4 * now / hour);
    if (now < hours / 2 * hour) push(&run, now / hour % 2 ? roadtube_Hose_a : roadtube_Hose_b, now);
    if (now == 7 * 24 * hour) after_a_week = peak_kilobytes();
  }

  finish(&run, hours * hour, "a silent decade");
  EXPECT(run.silent_quarters == 4 * hours && !run.daily_traffic.is_some);
  EXPECT(peak_kilobytes() - after_a_week < 512);
}

// Pulses on random hoses, for long enough to fill the library's backlog.
static void test_chatter(int64_t hose_gap_mm, int64_t bounce_us, int per_second) {
  Run run = begin(hose_gap_mm, bounce_us, 0);
  for (int64_t now = 0; now < roadtube_max_delay_us + SECOND; now += rand() % (2 * SECOND / per_second)) {
    push(&run, rand() % 2 ? roadtube_Hose_a : roadtube_Hose_b, now);
  }

  finish(&run, 900 * SECOND, "chatter");
  EXPECT(run.quarters == 1 && run.reliable_quarters == 0);
}

// Pulses that are microseconds apart, or all at one time, as when the logger's clock has stuck. They
// take a fraction of a second, and many seconds if each is tried with all the others.
static void test_burst(int pulse_count, int64_t apart_us, bool is_on_both_hoses) {
  Run run = begin(1000, 20000, 0);
  for (int i = 0; i < pulse_count; i++) {
    push(&run, is_on_both_hoses && rand() % 2 ? roadtube_Hose_b : roadtube_Hose_a, i * apart_us);
  }

  finish(&run, 900 * SECOND, "a burst");
  EXPECT(seconds_taken(&run) < 5);
}

// Hoses that are hit in strict turn, as if by one endless line of axles 0.6 m apart at 240 km/h. It
// makes the longest run of unclassified neighbors that could be tried as a line.
static void test_endless_line(void) {
  Run run = begin(100, roadtube_min_bounce_us, 0);
  for (int64_t now = 0; now < roadtube_max_delay_us + SECOND; now += 9000) {
    push(&run, roadtube_Hose_a, now);
    push(&run, roadtube_Hose_b, now + 1500);
  }

  finish(&run, 900 * SECOND, "an endless line");
  EXPECT(run.reliable_quarters == 0 && seconds_taken(&run) < 10);
}

static void test_refusals(void) {
  roadtube_Settings no_table = roadtube_default_settings(1000);
  roadtube_CounterOrBadSetting made = roadtube_Counter_new(&no_table, START);
  EXPECT(made.kind == roadtube_CounterOrBadSetting_failed && made.failed.kind == roadtube_BadSetting_no_classes);

  Run run = begin(1000, 20000, 0);
  roadtube_ReportOrBadTime result = roadtube_Counter_push(&run.counter, roadtube_Hose_a, INT64_MIN);
  EXPECT(result.kind == roadtube_ReportOrBadTime_failed && result.failed == roadtube_BadTime_out_of_range);

  for (int i = 0; i < 8; i++) {
    EXPECT(!roadtube_Counter_failed_hose(&run.counter).is_some);
    push(&run, roadtube_Hose_a, i * SECOND);
  }
  roadtube_HoseOrNone failed = roadtube_Counter_failed_hose(&run.counter);
  EXPECT(failed.is_some && failed.value == roadtube_Hose_b);
  roadtube_drop_Counter(&run.counter);
}

int main(void) {
  test_refusals();
  test_empty_survey();
  test_quiet_decade();
  test_silent_decade();
  test_busy_week();
  test_chatter(1000, 20000, 10);
  test_chatter(100, 20000, 200);
  test_chatter(1000, 20000, 500);
  test_chatter(1000, 20000, 1000);
  test_chatter(roadtube_max_hose_gap_mm, roadtube_min_bounce_us, 1000);
  test_endless_line();
  test_burst(300000, 0, true);
  test_burst(300000, 10, false);
  test_burst(20000, 5, true);
}
