// Tests what only a C caller can show: raw bytes and null slices, memory, threads and large inputs.
#include <pthread.h>
#include <stdio.h>
#include <stdlib.h>
#include <string.h>
#include <unistd.h>

#include "shirtcode.h"

#define EXPECT(condition)                                             \
  do {                                                                \
    if (!(condition)) {                                               \
      fprintf(stderr, "line %d: failed: %s\n", __LINE__, #condition); \
      exit(1);                                                        \
    }                                                                 \
  } while (0)

static void expect_scan(shirtcode_IntList widths, shirtcode_Bytes job) {
  shirtcode_U8ListOrScanError read = shirtcode_decode((shirtcode_IntSlice){widths.data, widths.size});
  EXPECT(read.kind == shirtcode_U8ListOrScanError_ok);
  EXPECT(read.ok.size == job.size && memcmp(read.ok.data, job.data, job.size) == 0);
  shirtcode_drop_U8List(&read.ok);
}

static void expect_sighting(shirtcode_SightingOrPassError read, shirtcode_Bytes job, int64_t pass_count) {
  EXPECT(read.kind == shirtcode_SightingOrPassError_ok && read.ok.pass_count == pass_count);
  EXPECT(read.ok.job.size == job.size && memcmp(read.ok.job.data, job.data, job.size) == 0);
  shirtcode_drop_Sighting(&read.ok);
}

static void expect_too_few(shirtcode_SightingOrPassError read) {
  EXPECT(read.kind == shirtcode_SightingOrPassError_failed);
  EXPECT(read.failed.kind == shirtcode_PassError_too_few_passes && read.failed.too_few_passes == 0);
}

static shirtcode_SightingOrPassError read_pass(const int64_t *widths, size_t size, int64_t speck_size) {
  shirtcode_IntSlice pass = {widths, size};
  return shirtcode_read_passes((shirtcode_IntSliceSlice){&pass, 1}, 1, speck_size);
}

static void expect_pass(shirtcode_Barcode code, shirtcode_Bytes job) {
  size_t size = code.widths.size + 2;
  int64_t *pass = malloc(size * sizeof *pass);
  EXPECT(pass);
  pass[0] = code.left_margin;
  memcpy(pass + 1, code.widths.data, code.widths.size * sizeof *pass);
  pass[size - 1] = code.right_margin;
  expect_sighting(read_pass(pass, size, 0), job, 1);
  free(pass);
}

static void expect_round_trip(shirtcode_Bytes job, shirtcode_Label label) {
  shirtcode_BarcodeOrEncodeError made = shirtcode_encode(job, &label);
  EXPECT(made.kind == shirtcode_BarcodeOrEncodeError_ok);

  shirtcode_IntList widths = made.ok.widths;
  int64_t dots = made.ok.left_margin + made.ok.right_margin;
  for (size_t i = 0; i < widths.size; i++) dots += widths.data[i];
  EXPECT(dots == label.width / label.dot_size);
  EXPECT(made.ok.left_margin >= shirtcode_margin_modules * made.ok.module_dots);
  EXPECT(made.ok.right_margin >= shirtcode_margin_modules * made.ok.module_dots);
  EXPECT(made.ok.moved_dots == made.ok.left_margin - (made.ok.left_margin + made.ok.right_margin) / 2);

  expect_scan(widths, job);
  expect_pass(made.ok, job);
  for (size_t i = 0, j = widths.size - 1; i < j; i++, j--) {
    int64_t width = widths.data[i];
    widths.data[i] = widths.data[j];
    widths.data[j] = width;
  }
  expect_scan(widths, job);
  expect_pass(made.ok, job);
  shirtcode_drop_Barcode(&made.ok);
}

// The job goes through all of ASCII, including the zero byte.
static void test_job_of_size(size_t size) {
  uint8_t *job = malloc(size);
  EXPECT(job);
  for (size_t i = 0; i < size; i++) job[i] = i % 128;
  int64_t offsets[] = {0, INT64_MIN, INT64_MAX};
  for (size_t i = 0; i < 3; i++) {
    expect_round_trip((shirtcode_Bytes){job, size},
                      (shirtcode_Label){.width = INT64_MAX, .dot_size = 125, .offset = offsets[i]});
  }
  free(job);
}

static void test_bad_input_is_refused_without_stopping(void) {
  shirtcode_Label label = {.width = 50000, .dot_size = 125};
  shirtcode_BarcodeOrEncodeError made = shirtcode_encode((shirtcode_Bytes){NULL, 0}, &label);
  EXPECT(made.kind == shirtcode_BarcodeOrEncodeError_failed);
  EXPECT(made.failed.kind == shirtcode_EncodeError_empty_job);

  made = shirtcode_encode((shirtcode_Bytes){(const uint8_t *)"AB\xff", 3}, &label);
  EXPECT(made.kind == shirtcode_BarcodeOrEncodeError_failed);
  EXPECT(made.failed.kind == shirtcode_EncodeError_not_ascii && made.failed.not_ascii == 2);

  int64_t widths[19];
  for (size_t i = 0; i < 19; i++) widths[i] = INT64_MAX;
  shirtcode_IntSlice scans[] = {{NULL, 0}, {widths, 19}};
  for (size_t i = 0; i < 2; i++) {
    shirtcode_U8ListOrScanError read = shirtcode_decode(scans[i]);
    EXPECT(read.kind == shirtcode_U8ListOrScanError_failed);
    EXPECT(read.failed.kind == shirtcode_ScanError_no_code);
  }

  expect_too_few(shirtcode_read_passes((shirtcode_IntSliceSlice){NULL, 0}, 1, 0));
  for (size_t i = 0; i < 2; i++) {
    shirtcode_SightingOrPassError read = read_pass(scans[i].data, scans[i].size, 0);
    EXPECT(read.kind == shirtcode_SightingOrPassError_failed);
    EXPECT(read.failed.kind == shirtcode_PassError_bad_pass && read.failed.bad_pass == 0);
  }
}

// Reads a pass of three million widths, each of which is a digit: a head, and then a part over and over.
static shirtcode_SightingOrPassError read_long_pass(const char *head, const char *part, int64_t speck_size) {
  static int64_t pass[3000001];
  size_t size = sizeof pass / sizeof *pass, head_size = strlen(head), part_size = strlen(part);
  for (size_t i = 0; i < size; i++) pass[i] = (i < head_size ? head[i] : part[(i - head_size) % part_size]) - '0';
  return read_pass(pass, size, speck_size);
}

// Together these take about a second. A reader that went over a pass again for each margin, start,
// stop or speck would take many minutes, and the alarm would end it.
static void test_time_is_in_proportion_to_the_widths(void) {
  alarm(60);
  expect_too_few(read_long_pass("9", "211232" "222448", 0));  // Starts after margins, and no stop.
  expect_too_few(read_long_pass("9211232", "112133", 0));     // One start, and endless data.
  expect_too_few(read_long_pass("9211232", "2331112" "9" "1111", 0));  // One start, and many stops.
  expect_too_few(read_long_pass("9", "1", 1));                // Light specks.
  expect_too_few(read_long_pass("9", "19", 1));               // Dark specks.

  // The code for job 42, many times in one pass and then in many passes.
  shirtcode_Bytes job = {(const uint8_t *)"42", 2};
  const char *code = "211232" "112133" "132131" "2331112" "9";
  expect_sighting(read_long_pass("9", code, 1), job, 1);

  static shirtcode_IntSlice passes[100000];
  int64_t widths[27] = {9};
  for (size_t i = 1; i < 27; i++) widths[i] = code[i - 1] - '0';
  for (size_t i = 0; i < 100000; i++) passes[i] = (shirtcode_IntSlice){widths, 27};
  expect_sighting(shirtcode_read_passes((shirtcode_IntSliceSlice){passes, 100000}, 100000, 1), job, 100000);
  alarm(0);
}

// A whole file might be passed as the job by mistake. This heap has no room for anything.
static void test_long_job_is_refused_without_memory(int64_t narrowest_bar, int64_t needed_dots) {
  static uint8_t job[1000000];
  memset(job, 'A', sizeof job);
  shirtcode_Label label = {.width = 50000, .dot_size = 125, .narrowest_bar = narrowest_bar};
  shirtcode_Heap heap = {.limit = 1};
  static shirtcode_BarcodeOrEncodeError made;
  EXPECT(shirtcode_TRY(&heap, made = shirtcode_encode((shirtcode_Bytes){job, sizeof job}, &label)) ==
         shirtcode_RETURNED);
  EXPECT(made.kind == shirtcode_BarcodeOrEncodeError_failed);
  EXPECT(made.failed.kind == shirtcode_EncodeError_too_wide && made.failed.too_wide == needed_dots);
}

static void test_lack_of_memory_is_survived_inside_try(void) {
  shirtcode_Bytes job = {(const uint8_t *)"TEE-1234", 8};
  shirtcode_Label label = {.width = 50000, .dot_size = 125};
  shirtcode_BarcodeOrEncodeError made = shirtcode_encode(job, &label);
  EXPECT(made.kind == shirtcode_BarcodeOrEncodeError_ok);
  shirtcode_IntSlice widths = {made.ok.widths.data, made.ok.widths.size};

  shirtcode_Heap for_encode = {.limit = 1}, for_decode = {.limit = 1};
  EXPECT(shirtcode_TRY(&for_encode, shirtcode_encode(job, &label)) == shirtcode_OUT_OF_MEMORY);
  EXPECT(shirtcode_TRY(&for_decode, shirtcode_decode(widths)) == shirtcode_OUT_OF_MEMORY);

  expect_scan(made.ok.widths, job);
  shirtcode_drop_Barcode(&made.ok);
  expect_round_trip(job, label);
}

static void *run_station(void *name) {
  for (int number = 0; number < 2000; number++) {
    char job[32];
    int size = snprintf(job, sizeof job, "%s-%d", (const char *)name, number * 7919);
    expect_round_trip((shirtcode_Bytes){(const uint8_t *)job, (size_t)size},
                      (shirtcode_Label){.width = 50000, .dot_size = 125});
  }
  return NULL;
}

static void test_stations_work_at_once(void) {
  char *names[] = {"TEE", "polo", "HOODIE"};
  pthread_t threads[3];
  for (int i = 0; i < 3; i++) EXPECT(pthread_create(&threads[i], NULL, run_station, names[i]) == 0);
  for (int i = 0; i < 3; i++) EXPECT(pthread_join(threads[i], NULL) == 0);
}

int main(void) {
  test_job_of_size(1);
  test_job_of_size(128);
  test_job_of_size(1000000);
  test_bad_input_is_refused_without_stopping();
  test_time_is_in_proportion_to_the_widths();
  test_long_job_is_refused_without_memory(0, 11000055);
  test_long_job_is_refused_without_memory(251, 3 * 11000055);
  test_lack_of_memory_is_survived_inside_try();
  test_stations_work_at_once();
}
