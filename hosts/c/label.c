// A small caller, with standard output for its printer and standard input for its scanner.
//
//   label print JOB LABEL_WIDTH DOT_SIZE [NARROWEST_BAR]
//     prints the margins on one line, and the widths on the next
//   label scan
//     reads measured widths, and prints the job code
//
// It exits with 1 if the library refuses, 2 for bad arguments or input, and 3 if the system fails.
#include <errno.h>
#include <inttypes.h>
#include <stdio.h>
#include <stdlib.h>
#include <string.h>

#include "shirtcode.h"

enum { DONE = 0, REFUSED = 1, BAD_USAGE = 2, FAILED = 3 };

static bool parse_number(const char *text, int64_t *number) {
  char *end;
  errno = 0;
  *number = strtoll(text, &end, 10);
  if (end != text && *end == '\0' && errno == 0) return true;
  fprintf(stderr, "'%s' isn't a whole number that fits in 64 bits\n", text);
  return false;
}

static void report_encode_error(shirtcode_EncodeError error, shirtcode_Label label) {
  switch (error.kind) {
    case shirtcode_EncodeError_bad_label:
      if (label.width <= 0 || label.dot_size <= 0) {
        fputs("the label's width and dot size have to be positive\n", stderr);
      } else {
        fputs("the narrowest bar can't be negative\n", stderr);
      }
      break;
    case shirtcode_EncodeError_empty_job:
      fputs("the job code is empty\n", stderr);
      break;
    case shirtcode_EncodeError_not_ascii:
      fprintf(stderr, "byte %" PRId64 " of the job code isn't ASCII\n", error.not_ascii + 1);
      break;
    case shirtcode_EncodeError_too_wide:
      fprintf(stderr, "the code needs a label %" PRId64 " dots wide\n", error.too_wide);
      break;
  }
}

static void report_scan_error(shirtcode_ScanError error) {
  switch (error.kind) {
    case shirtcode_ScanError_bad_width:
      fputs("every width has to be positive\n", stderr);
      break;
    case shirtcode_ScanError_no_code:
      fputs("the scan isn't of a whole code\n", stderr);
      break;
    case shirtcode_ScanError_unreadable_symbol:
      fprintf(stderr, "symbol %" PRId64 " is unreadable\n", error.unreadable_symbol + 1);
      break;
    case shirtcode_ScanError_wrong_check_symbol:
      fputs("the check symbol is wrong\n", stderr);
      break;
    case shirtcode_ScanError_not_a_job:
      fputs("the code isn't a job code\n", stderr);
      break;
    case shirtcode_ScanError_uneven_symbols:
      fputs("the label is smudged, or was scanned at an uneven speed\n", stderr);
      break;
  }
}

static int print_label(const char *job, const char *width, const char *dot_size, const char *narrowest_bar) {
  shirtcode_Label label = {0};
  if (!parse_number(width, &label.width) || !parse_number(dot_size, &label.dot_size)) return BAD_USAGE;
  if (!parse_number(narrowest_bar, &label.narrowest_bar)) return BAD_USAGE;

  shirtcode_Bytes bytes = {.data = (const uint8_t *)job, .size = strlen(job)};
  shirtcode_BarcodeOrEncodeError result = shirtcode_encode(bytes, &label);
  if (result.kind == shirtcode_BarcodeOrEncodeError_failed) {
    report_encode_error(result.failed, label);
    return REFUSED;
  }

  shirtcode_Barcode *code = &result.ok;
  printf("margins %" PRId64 " and %" PRId64 " dots, module %" PRId64 "\n", code->left_margin,
         code->right_margin, code->module_dots);
  for (size_t i = 0; i < code->widths.size; i++) printf(i ? " %" PRId64 : "%" PRId64, code->widths.data[i]);
  putchar('\n');
  shirtcode_drop_Barcode(code);
  return DONE;
}

static int print_job(shirtcode_IntSlice widths) {
  shirtcode_U8ListOrScanError result = shirtcode_decode(widths);
  if (result.kind == shirtcode_U8ListOrScanError_failed) {
    report_scan_error(result.failed);
    return REFUSED;
  }

  fwrite(result.ok.data, 1, result.ok.size, stdout);  // It has no zero byte at its end.
  putchar('\n');
  shirtcode_drop_U8List(&result.ok);
  return DONE;
}

static int scan_label(void) {
  int64_t *widths = NULL;
  size_t size = 0, capacity = 0;
  bool is_valid = true;
  int start, end;
  for (char *word; is_valid && scanf(" %n%ms%n", &start, &word, &end) == 1; free(word)) {
    if (size == capacity) {
      capacity = 2 * capacity + 64;
      widths = realloc(widths, capacity * sizeof *widths);
      if (!widths) {
        perror("can't hold the scan");
        exit(FAILED);
      }
    }
    bool has_zero_byte = strlen(word) != (size_t)(end - start);
    if (has_zero_byte) fputs("the scan has a zero byte in it\n", stderr);
    is_valid = !has_zero_byte && parse_number(word, &widths[size++]);
  }

  if (ferror(stdin) || (is_valid && !feof(stdin))) {
    perror("can't read the scan");
    exit(FAILED);
  }

  int status = is_valid ? print_job((shirtcode_IntSlice){.data = widths, .size = size}) : BAD_USAGE;
  free(widths);
  return status;
}

static int run(int argc, char **argv) {
  if ((argc == 5 || argc == 6) && strcmp(argv[1], "print") == 0) {
    return print_label(argv[2], argv[3], argv[4], argc == 6 ? argv[5] : "0");
  }
  if (argc == 2 && strcmp(argv[1], "scan") == 0) return scan_label();
  fputs("usage: label print JOB LABEL_WIDTH DOT_SIZE [NARROWEST_BAR]\n       label scan < WIDTHS\n", stderr);
  return BAD_USAGE;
}

int main(int argc, char **argv) {
  int status = run(argc, argv);
  if (fflush(stdout) == 0 && !ferror(stdout)) return status;
  perror("can't write the output");
  return FAILED;
}
