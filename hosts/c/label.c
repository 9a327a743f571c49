// A small caller, with standard output for its printer and standard input for its scanner.
//
//   label print JOB LABEL_WIDTH DOT_SIZE [NARROWEST_BAR [OFFSET]]
//     prints the margins on one line, and the widths on the next, and warns if the offset was cut
//   label scan
//     reads measured widths, and prints the job code
//   label read PASSES_NEEDED [SPECK_SIZE]
//     reads a raw pass from each line, and prints how many showed the job, and then its code
//
// It exits with 1 if the library refuses, 2 for bad arguments or input, and 3 if the system fails.
#include <errno.h>
#include <inttypes.h>
#include <stdio.h>
#include <stdlib.h>
#include <string.h>

#include "shirtcode.h"

enum { DONE = 0, REFUSED = 1, BAD_USAGE = 2, FAILED = 3 };

static bool parse_number(const char *text, int64_t *number) {
  char *end;
  errno = 0;
  *number = strtoll(text, &end, 10);
  if (end != text && *end == '\0' && errno == 0) return true;
  fprintf(stderr, "'%s' isn't a whole number that fits in 64 bits\n", text);
  return false;
}

static void report_encode_error(shirtcode_EncodeError error, shirtcode_Label label) {
  switch (error.kind) {
    case shirtcode_EncodeError_bad_label:
      if (label.width <= 0 || label.dot_size <= 0) {
        fputs("the label's width and dot size have to be positive\n", stderr);
      } else {
        fputs("the narrowest bar can't be negative\n", stderr);
      }
      break;
    case shirtcode_EncodeError_empty_job:
      fputs("the job code is empty\n", stderr);
      break;
    case shirtcode_EncodeError_not_ascii:
      fprintf(stderr, "byte %" PRId64 " of the job code isn't ASCII\n", error.not_ascii + 1);
      break;
    case shirtcode_EncodeError_too_wide:
      fprintf(stderr, "the code needs a label %" PRId64 " dots wide\n", error.too_wide);
      break;
  }
}

static void report_scan_error(shirtcode_ScanError error) {
  switch (error.kind) {
    case shirtcode_ScanError_bad_width:
      fputs("every width has to be positive\n", stderr);
      break;
    case shirtcode_ScanError_no_code:
      fputs("the scan isn't of a whole code\n", stderr);
      break;
    case shirtcode_ScanError_unreadable_symbol:
      fprintf(stderr, "symbol %" PRId64 " is unreadable\n", error.unreadable_symbol + 1);
      break;
    case shirtcode_ScanError_wrong_check_symbol:
      fputs("the check symbol is wrong\n", stderr);
      break;
    case shirtcode_ScanError_not_a_job:
      fputs("the code isn't a job code\n", stderr);
      break;
    case shirtcode_ScanError_uneven_symbols:
      fputs("the label is smudged, or was scanned at an uneven speed\n", stderr);
      break;
  }
}

static void report_pass_error(shirtcode_PassError error, int64_t passes_needed) {
  switch (error.kind) {
    case shirtcode_PassError_bad_setting:
      fputs("at least one pass is needed, and the speck size can't be negative\n", stderr);
      break;
    case shirtcode_PassError_bad_pass:
      fprintf(stderr, "pass %" PRId64 " isn't a valid sweep\n", error.bad_pass + 1);
      break;
    case shirtcode_PassError_conflict:
      fputs("more than one job is in view\n", stderr);
      break;
    case shirtcode_PassError_too_few_passes:
      fprintf(stderr, "too few passes show a job: %" PRId64 " of the %" PRId64 " needed\n",
              error.too_few_passes, passes_needed);
      break;
  }
}

static int print_label(const char *job, const char *width, const char *dot_size, const char *narrowest_bar,
                       const char *offset) {
  shirtcode_Label label = {0};
  if (!parse_number(width, &label.width) || !parse_number(dot_size, &label.dot_size)) return BAD_USAGE;
  if (!parse_number(narrowest_bar, &label.narrowest_bar)) return BAD_USAGE;
  if (!parse_number(offset, &label.offset)) return BAD_USAGE;

  shirtcode_Bytes bytes = {.data = (const uint8_t *)job, .size = strlen(job)};
  shirtcode_BarcodeOrEncodeError result = shirtcode_encode(bytes, &label);
  if (result.kind == shirtcode_BarcodeOrEncodeError_failed) {
    report_encode_error(result.failed, label);
    return REFUSED;
  }

  shirtcode_Barcode *code = &result.ok;
  if (code->moved_dots != label.offset) {
    fprintf(stderr, "the offset was cut from %" PRId64 " to %" PRId64 "\n", label.offset, code->moved_dots);
  }

  printf("margins %" PRId64 " and %" PRId64 " dots, module %" PRId64 "\n", code->left_margin,
         code->right_margin, code->module_dots);
  for (size_t i = 0; i < code->widths.size; i++) printf(i ? " %" PRId64 : "%" PRId64, code->widths.data[i]);
  putchar('\n');
  shirtcode_drop_Barcode(code);
  return DONE;
}

static int print_job(shirtcode_IntSlice widths) {
  shirtcode_U8ListOrScanError result = shirtcode_decode(widths);
  if (result.kind == shirtcode_U8ListOrScanError_failed) {
    report_scan_error(result.failed);
    return REFUSED;
  }

  fwrite(result.ok.data, 1, result.ok.size, stdout);  // It has no zero byte at its end.
  putchar('\n');
  shirtcode_drop_U8List(&result.ok);
  return DONE;
}

// Returns the array, which may have moved, with room for one more item.
static void *make_room(void *items, size_t size, size_t *capacity, size_t item_size) {
  if (size < *capacity) return items;
  *capacity = 2 * *capacity + 64;
  items = realloc(items, *capacity * item_size);
  if (items) return items;
  perror("can't hold the scan");
  exit(FAILED);
}

// Input that couldn't all be read mustn't pass for a scan. It's left unread after a bad word.
static void check_input_was_read(bool is_valid) {
  if (ferror(stdin) || (is_valid && !feof(stdin))) {
    perror("can't read the scan");
    exit(FAILED);
  }
}

static int scan_label(void) {
  int64_t *widths = NULL;
  size_t size = 0, capacity = 0;
  bool is_valid = true;
  int start, end;
  for (char *word; is_valid && scanf(" %n%ms%n", &start, &word, &end) == 1; free(word)) {
    widths = make_room(widths, size, &capacity, sizeof *widths);
    bool has_zero_byte = strlen(word) != (size_t)(end - start);
    if (has_zero_byte) fputs("the scan has a zero byte in it\n", stderr);
    is_valid = !has_zero_byte && parse_number(word, &widths[size++]);
  }

  check_input_was_read(is_valid);
  int status = is_valid ? print_job((shirtcode_IntSlice){.data = widths, .size = size}) : BAD_USAGE;
  free(widths);
  return status;
}

static int print_sighting(shirtcode_IntSliceSlice passes, int64_t passes_needed, int64_t speck_size) {
  shirtcode_SightingOrPassError result = shirtcode_read_passes(passes, passes_needed, speck_size);
  if (result.kind == shirtcode_SightingOrPassError_failed) {
    report_pass_error(result.failed, passes_needed);
    return REFUSED;
  }

  printf("%" PRId64 " of %zu passes\n", result.ok.pass_count, passes.size);
  fwrite(result.ok.job.data, 1, result.ok.job.size, stdout);
  putchar('\n');
  shirtcode_drop_Sighting(&result.ok);
  return DONE;
}

// The widths of all the passes, one pass after another.
typedef struct {
  int64_t *data;
  size_t size, capacity;
} Widths;

static bool add_widths(Widths *widths, char *line, size_t length) {
  if (strlen(line) != length) {
    fputs("the scan has a zero byte in it\n", stderr);
    return false;
  }

  const char *blanks = " \t\n\v\f\r";
  for (char *word = strtok(line, blanks); word; word = strtok(NULL, blanks)) {
    widths->data = make_room(widths->data, widths->size, &widths->capacity, sizeof *widths->data);
    if (!parse_number(word, &widths->data[widths->size++])) return false;
  }
  return true;
}

static int read_label(const char *needed, const char *speck) {
  int64_t passes_needed, speck_size;
  if (!parse_number(needed, &passes_needed) || !parse_number(speck, &speck_size)) return BAD_USAGE;

  Widths widths = {0};
  shirtcode_IntSlice *passes = NULL;
  size_t count = 0, capacity = 0, line_capacity = 0;
  char *line = NULL;
  bool is_valid = true;
  for (ssize_t length; is_valid && (length = getline(&line, &line_capacity, stdin)) >= 0;) {
    size_t start = widths.size;
    is_valid = add_widths(&widths, line, (size_t)length);
    if (widths.size == start) continue;
    passes = make_room(passes, count, &capacity, sizeof *passes);
    passes[count++].size = widths.size - start;
  }
  check_input_was_read(is_valid);

  // The widths move as they grow, so nothing points to them until now.
  for (size_t i = 0, start = 0; i < count; start += passes[i++].size) passes[i].data = widths.data + start;

  shirtcode_IntSliceSlice all = {.data = passes, .size = count};
  int status = is_valid ? print_sighting(all, passes_needed, speck_size) : BAD_USAGE;
  free(line);
  free(passes);
  free(widths.data);
  return status;
}

static int run(int argc, char **argv) {
  if (argc >= 5 && argc <= 7 && strcmp(argv[1], "print") == 0) {
    return print_label(argv[2], argv[3], argv[4], argc >= 6 ? argv[5] : "0", argc == 7 ? argv[6] : "0");
  }
  if (argc == 2 && strcmp(argv[1], "scan") == 0) return scan_label();
  if ((argc == 3 || argc == 4) && strcmp(argv[1], "read") == 0) {
    return read_label(argv[2], argc == 4 ? argv[3] : "0");
  }
  fputs("usage: label print JOB LABEL_WIDTH DOT_SIZE [NARROWEST_BAR [OFFSET]]\n"
        "       label scan < WIDTHS\n"
        "       label read PASSES_NEEDED [SPECK_SIZE] < PASSES\n",
        stderr);
  return BAD_USAGE;
}

int main(int argc, char **argv) {
  int status = run(argc, argv);
  if (fflush(stdout) == 0 && !ferror(stdout)) return status;
  perror("can't write the output");
  return FAILED;
}
