// A small caller, with standard output for its printer and standard input for its scanner.
//
//   label print JOB LABEL_WIDTH DOT_SIZE [NARROWEST_BAR [OFFSET]]
//     prints the margins on one line, and the widths on the next, and warns if the offset was cut
//   label scan
//     reads measured widths, and prints the job code
//   label read PASSES_NEEDED [SPECK_SIZE]
//     reads a raw pass from each line, and prints how many showed the job, and then its code
//
// It exits with 1 if the library refuses, 2 for bad arguments or input, and 3 if the system fails.
#include <ctype.h>
#include <errno.h>
#include <inttypes.h>
#include <stdio.h>
#include <stdlib.h>
#include <string.h>

#include "shirtcode.h"

enum { DONE = 0, REFUSED = 1, BAD_USAGE = 2, FAILED = 3 };

// ---- Reading numbers ----

// A word or a line of the input. A zero byte follows it, and isn't counted in its size.
typedef struct {
  char *data;
  size_t size, capacity;
} Text;

typedef struct {
  int64_t *data;
  size_t size, capacity;
} Widths;

// Each pass is a slice of `widths`, which holds them one after another.
typedef struct {
  shirtcode_IntSlice *data;
  size_t size, capacity;
  Widths widths;
} Passes;

static const char cannot_read[] = "can't read the scan";
static const char cannot_hold[] = "can't hold the scan";

// Exits with the system's reason, since input that couldn't all be read mustn't pass for a scan.
static void fail(const char *message) {
  perror(message);
  exit(FAILED);
}

// Returns the array, which may have moved, with room for one more item. If there's no memory for
// that, it fails with the message.
static void *make_room(void *items, size_t size, size_t *capacity, size_t item_size, const char *message) {
  if (size < *capacity) return items;
  *capacity = 2 * *capacity + 64;
  items = realloc(items, *capacity * item_size);
  if (!items) fail(message);
  return items;
}

static bool parse_number(const char *text, int64_t *number) {
  char *end;
  errno = 0;
  *number = strtoll(text, &end, 10);
  if (end != text && *end == '\0' && errno == 0) return true;
  fprintf(stderr, "'%s' isn't a whole number that fits in 64 bits\n", text);
  return false;
}

// Replaces the text with the input's next word. Returns false if there is none.
static bool next_word(Text *word) {
  int byte = getchar_unlocked();
  while (isspace(byte)) byte = getchar_unlocked();

  for (word->size = 0; byte != EOF && !isspace(byte); byte = getchar_unlocked()) {
    word->data = make_room(word->data, word->size + 1, &word->capacity, 1, cannot_read);
    word->data[word->size++] = (char)byte;
    word->data[word->size] = '\0';
  }
  return word->size > 0;
}

// Replaces the text with the input's next line. Returns false if there is none.
static bool next_line(Text *line) {
  ssize_t size = getline(&line->data, &line->capacity, stdin);
  if (size < 0 && !feof(stdin)) fail(cannot_read);  // As when there's no memory for the line.
  line->size = size < 0 ? 0 : (size_t)size;
  return line->size > 0;
}

// Cuts the text into words, and adds a width for each. If one is bad, it says why and returns false.
// A zero byte anywhere in the text comes first, so it hides a bad number in the same word of a scan,
// or in the same line of passes.
static inline bool add_widths(Widths *widths, Text *text) {
  if (strlen(text->data) != text->size) {
    fputs("the scan has a zero byte in it\n", stderr);
    return false;
  }

  const char *blanks = " \t\n\v\f\r";
  for (char *word = strtok(text->data, blanks); word; word = strtok(NULL, blanks)) {
    widths->data = make_room(widths->data, widths->size, &widths->capacity, sizeof *widths->data, cannot_hold);
    if (!parse_number(word, &widths->data[widths->size++])) return false;
  }
  return true;
}

// Reads a word at a time, and returns false at the first bad one.
static bool load_scan(Widths *widths) {
  Text word = {0};
  bool is_valid = true;
  while (is_valid && next_word(&word)) is_valid = add_widths(widths, &word);
  if (ferror(stdin)) fail(cannot_read);
  free(word.data);
  return is_valid;
}

// Reads a line at a time, and returns false at the first bad one. A blank line isn't a pass.
static bool load_passes(Passes *passes) {
  Text line = {0};
  bool is_valid = true;
  while (is_valid && next_line(&line)) {
    size_t start = passes->widths.size;
    is_valid = add_widths(&passes->widths, &line);
    if (passes->widths.size == start) continue;
    passes->data = make_room(passes->data, passes->size, &passes->capacity, sizeof *passes->data, cannot_hold);
    passes->data[passes->size++].size = passes->widths.size - start;
  }
  if (ferror(stdin)) fail(cannot_read);
  free(line.data);

  // The widths move as they grow, so nothing points to them until now.
  const int64_t *next = passes->widths.data;
  for (size_t i = 0; i < passes->size; i++) {
    passes->data[i].data = next;
    next += passes->data[i].size;
  }
  return is_valid;
}

static void free_passes(Passes *passes) {
  free(passes->data);
  free(passes->widths.data);
}

// ---- Saying why the library refused ----

static void report_encode_error(shirtcode_EncodeError error, shirtcode_Label label) {
  switch (error.kind) {
    case shirtcode_EncodeError_bad_label:
      if (label.width <= 0 || label.dot_size <= 0) {
        fputs("the label's width and dot size have to be positive\n", stderr);
      } else {
        fputs("the narrowest bar can't be negative\n", stderr);
      }
      break;
    case shirtcode_EncodeError_empty_job:
      fputs("the job code is empty\n", stderr);
      break;
    case shirtcode_EncodeError_not_ascii:
      fprintf(stderr, "byte %" PRId64 " of the job code isn't ASCII\n", error.not_ascii + 1);
      break;
    case shirtcode_EncodeError_too_wide:
      fprintf(stderr, "the code needs a label %" PRId64 " dots wide\n", error.too_wide);
      break;
  }
}

static void report_scan_error(shirtcode_ScanError error) {
  switch (error.kind) {
    case shirtcode_ScanError_bad_width:
      fputs("every width has to be positive\n", stderr);
      break;
    case shirtcode_ScanError_no_code:
      fputs("the scan isn't of a whole code\n", stderr);
      break;
    case shirtcode_ScanError_unreadable_symbol:
      fprintf(stderr, "symbol %" PRId64 " is unreadable\n", error.unreadable_symbol + 1);
      break;
    case shirtcode_ScanError_wrong_check_symbol:
      fputs("the check symbol is wrong\n", stderr);
      break;
    case shirtcode_ScanError_not_a_job:
      fputs("the code isn't a job code\n", stderr);
      break;
    case shirtcode_ScanError_uneven_symbols:
      fputs("the label is smudged, or was scanned at an uneven speed\n", stderr);
      break;
  }
}

static void report_pass_error(shirtcode_PassError error, int64_t passes_needed) {
  switch (error.kind) {
    case shirtcode_PassError_bad_setting:
      fputs("at least one pass is needed, and the speck size can't be negative\n", stderr);
      break;
    case shirtcode_PassError_bad_pass:
      fprintf(stderr, "pass %" PRId64 " isn't a valid sweep\n", error.bad_pass + 1);
      break;
    case shirtcode_PassError_conflict:
      fputs("more than one job is in view\n", stderr);
      break;
    case shirtcode_PassError_too_few_passes:
      fprintf(stderr, "too few passes show a job: %" PRId64 " of the %" PRId64 " needed\n",
              error.too_few_passes, passes_needed);
      break;
  }
}

// ---- Calling the library, and printing its answer ----

static int encode_job(const char *job, shirtcode_Label label) {
  shirtcode_Bytes bytes = {.data = (const uint8_t *)job, .size = strlen(job)};
  shirtcode_BarcodeOrEncodeError result = shirtcode_encode(bytes, &label);
  if (result.kind == shirtcode_BarcodeOrEncodeError_failed) {
    report_encode_error(result.failed, label);
    return REFUSED;
  }

  shirtcode_Barcode *code = &result.ok;
  if (code->moved_dots != label.offset) {
    fprintf(stderr, "the offset was cut from %" PRId64 " to %" PRId64 "\n", label.offset, code->moved_dots);
  }

  printf("margins %" PRId64 " and %" PRId64 " dots, module %" PRId64 "\n", code->left_margin,
         code->right_margin, code->module_dots);
  for (size_t i = 0; i < code->widths.size; i++) printf(i ? " %" PRId64 : "%" PRId64, code->widths.data[i]);
  putchar('\n');
  shirtcode_drop_Barcode(code);
  return DONE;
}

static int decode_scan(shirtcode_IntSlice widths) {
  shirtcode_U8ListOrScanError result = shirtcode_decode(widths);
  if (result.kind == shirtcode_U8ListOrScanError_failed) {
    report_scan_error(result.failed);
    return REFUSED;
  }

  fwrite(result.ok.data, 1, result.ok.size, stdout);  // It has no zero byte at its end.
  putchar('\n');
  shirtcode_drop_U8List(&result.ok);
  return DONE;
}

static int decode_passes(shirtcode_IntSliceSlice passes, int64_t passes_needed, int64_t speck_size) {
  shirtcode_SightingOrPassError result = shirtcode_read_passes(passes, passes_needed, speck_size);
  if (result.kind == shirtcode_SightingOrPassError_failed) {
    report_pass_error(result.failed, passes_needed);
    return REFUSED;
  }

  printf("%" PRId64 " of %zu passes\n", result.ok.pass_count, passes.size);
  fwrite(result.ok.job.data, 1, result.ok.job.size, stdout);
  putchar('\n');
  shirtcode_drop_Sighting(&result.ok);
  return DONE;
}

// ---- The commands ----

static int run_print(const char *job, const char *width, const char *dot_size, const char *narrowest_bar,
                     const char *offset) {
  shirtcode_Label label = {0};
  if (!parse_number(width, &label.width) || !parse_number(dot_size, &label.dot_size)) return BAD_USAGE;
  if (!parse_number(narrowest_bar, &label.narrowest_bar)) return BAD_USAGE;
  if (!parse_number(offset, &label.offset)) return BAD_USAGE;
  return encode_job(job, label);
}

static int run_scan(void) {
  Widths widths = {0};
  int status = BAD_USAGE;
  if (load_scan(&widths)) status = decode_scan((shirtcode_IntSlice){.data = widths.data, .size = widths.size});
  free(widths.data);
  return status;
}

static int run_read(const char *needed, const char *speck) {
  int64_t passes_needed, speck_size;
  if (!parse_number(needed, &passes_needed) || !parse_number(speck, &speck_size)) return BAD_USAGE;

  Passes passes = {0};
  int status = BAD_USAGE;
  if (load_passes(&passes)) {
    shirtcode_IntSliceSlice all = {.data = passes.data, .size = passes.size};
    status = decode_passes(all, passes_needed, speck_size);
  }
  free_passes(&passes);
  return status;
}

static int run(int argc, char **argv) {
  if (argc >= 5 && argc <= 7 && strcmp(argv[1], "print") == 0) {
    return run_print(argv[2], argv[3], argv[4], argc >= 6 ? argv[5] : "0", argc == 7 ? argv[6] : "0");
  }
  if (argc == 2 && strcmp(argv[1], "scan") == 0) return run_scan();
  if ((argc == 3 || argc == 4) && strcmp(argv[1], "read") == 0) {
    return run_read(argv[2], argc == 4 ? argv[3] : "0");
  }
  fputs("usage: label print JOB LABEL_WIDTH DOT_SIZE [NARROWEST_BAR [OFFSET]]\n"
        "       label scan < WIDTHS\n"
        "       label read PASSES_NEEDED [SPECK_SIZE] < PASSES\n",
        stderr);
  return BAD_USAGE;
}

int main(int argc, char **argv) {
  int status = run(argc, argv);
  if (fflush(stdout) == 0 && !ferror(stdout)) return status;
  perror("can't write the output");
  return FAILED;
}
