// Tests what only a C caller can show: raw bytes and null slices, memory, threads and large jobs.
#include <pthread.h>
#include <stdio.h>
#include <stdlib.h>
#include <string.h>

#include "shirtcode.h"

#define EXPECT(condition)                                             \
  do {                                                                \
    if (!(condition)) {                                               \
      fprintf(stderr, "line %d: failed: %s\n", __LINE__, #condition); \
      exit(1);                                                        \
    }                                                                 \
  } while (0)

static void expect_scan(shirtcode_IntList widths, shirtcode_Bytes job) {
  shirtcode_U8ListOrScanError read = shirtcode_decode((shirtcode_IntSlice){widths.data, widths.size});
  EXPECT(read.kind == shirtcode_U8ListOrScanError_ok);
  EXPECT(read.ok.size == job.size && memcmp(read.ok.data, job.data, job.size) == 0);
  shirtcode_drop_U8List(&read.ok);
}

static void expect_round_trip(shirtcode_Bytes job, shirtcode_Label label) {
  shirtcode_BarcodeOrEncodeError made = shirtcode_encode(job, &label);
  EXPECT(made.kind == shirtcode_BarcodeOrEncodeError_ok);

  shirtcode_IntList widths = made.ok.widths;
  int64_t dots = made.ok.left_margin + made.ok.right_margin;
  for (size_t i = 0; i < widths.size; i++) dots += widths.data[i];
  EXPECT(dots == label.width / label.dot_size);
  EXPECT(made.ok.left_margin >= shirtcode_margin_modules * made.ok.module_dots);
  EXPECT(made.ok.right_margin >= shirtcode_margin_modules * made.ok.module_dots);

  expect_scan(widths, job);
  for (size_t i = 0, j = widths.size - 1; i < j; i++, j--) {
    int64_t width = widths.data[i];
    widths.data[i] = widths.data[j];
    widths.data[j] = width;
  }
  expect_scan(widths, job);
  shirtcode_drop_Barcode(&made.ok);
}

// The job goes through all of ASCII, including the zero byte.
static void test_job_of_size(size_t size) {
  uint8_t *job = malloc(size);
  EXPECT(job);
  for (size_t i = 0; i < size; i++) job[i] = i % 128;
  expect_round_trip((shirtcode_Bytes){job, size}, (shirtcode_Label){.width = INT64_MAX, .dot_size = 125});
  free(job);
}

static void test_bad_input_is_refused_without_stopping(void) {
  shirtcode_Label label = {.width = 50000, .dot_size = 125};
  shirtcode_BarcodeOrEncodeError made = shirtcode_encode((shirtcode_Bytes){NULL, 0}, &label);
  EXPECT(made.kind == shirtcode_BarcodeOrEncodeError_failed);
  EXPECT(made.failed.kind == shirtcode_EncodeError_empty_job);

  made = shirtcode_encode((shirtcode_Bytes){(const uint8_t *)"AB\xff", 3}, &label);
  EXPECT(made.kind == shirtcode_BarcodeOrEncodeError_failed);
  EXPECT(made.failed.kind == shirtcode_EncodeError_not_ascii && made.failed.not_ascii == 2);

  int64_t widths[19];
  for (size_t i = 0; i < 19; i++) widths[i] = INT64_MAX;
  shirtcode_IntSlice scans[] = {{NULL, 0}, {widths, 19}};
  for (size_t i = 0; i < 2; i++) {
    shirtcode_U8ListOrScanError read = shirtcode_decode(scans[i]);
    EXPECT(read.kind == shirtcode_U8ListOrScanError_failed);
    EXPECT(read.failed.kind == shirtcode_ScanError_no_code);
  }
}

// A whole file might be passed as the job by mistake. This heap has no room for anything.
static void test_long_job_is_refused_without_memory(int64_t narrowest_bar, int64_t needed_dots) {
  static uint8_t job[1000000];
  memset(job, 'A', sizeof job);
  shirtcode_Label label = {.width = 50000, .dot_size = 125, .narrowest_bar = narrowest_bar};
  shirtcode_Heap heap = {.limit = 1};
  static shirtcode_BarcodeOrEncodeError made;
  EXPECT(shirtcode_TRY(&heap, made = shirtcode_encode((shirtcode_Bytes){job, sizeof job}, &label)) ==
         shirtcode_RETURNED);
  EXPECT(made.kind == shirtcode_BarcodeOrEncodeError_failed);
  EXPECT(made.failed.kind == shirtcode_EncodeError_too_wide && made.failed.too_wide == needed_dots);
}

static void test_lack_of_memory_is_survived_inside_try(void) {
  shirtcode_Bytes job = {(const uint8_t *)"TEE-1234", 8};
  shirtcode_Label label = {.width = 50000, .dot_size = 125};
  shirtcode_BarcodeOrEncodeError made = shirtcode_encode(job, &label);
  EXPECT(made.kind == shirtcode_BarcodeOrEncodeError_ok);
  shirtcode_IntSlice widths = {made.ok.widths.data, made.ok.widths.size};

  shirtcode_Heap for_encode = {.limit = 1}, for_decode = {.limit = 1};
  EXPECT(shirtcode_TRY(&for_encode, shirtcode_encode(job, &label)) == shirtcode_OUT_OF_MEMORY);
  EXPECT(shirtcode_TRY(&for_decode, shirtcode_decode(widths)) == shirtcode_OUT_OF_MEMORY);

  expect_scan(made.ok.widths, job);
  shirtcode_drop_Barcode(&made.ok);
  expect_round_trip(job, label);
}

static void *run_station(void *name) {
  for (int number = 0; number < 2000; number++) {
    char job[32];
    int size = snprintf(job, sizeof job, "%s-%d", (const char *)name, number * 7919);
    expect_round_trip((shirtcode_Bytes){(const uint8_t *)job, (size_t)size},
                      (shirtcode_Label){.width = 50000, .dot_size = 125});
  }
  return NULL;
}

static void test_stations_work_at_once(void) {
  char *names[] = {"TEE", "polo", "HOODIE"};
  pthread_t threads[3];
  for (int i = 0; i < 3; i++) EXPECT(pthread_create(&threads[i], NULL, run_station, names[i]) == 0);
  for (int i = 0; i < 3; i++) EXPECT(pthread_join(threads[i], NULL) == 0);
}

int main(void) {
  test_job_of_size(1);
  test_job_of_size(128);
  test_job_of_size(1000000);
  test_bad_input_is_refused_without_stopping();
  test_long_job_is_refused_without_memory(0, 11000055);
  test_long_job_is_refused_without_memory(251, 3 * 11000055);
  test_lack_of_memory_is_survived_inside_try();
  test_stations_work_at_once();
}
