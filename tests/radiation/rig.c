#define _GNU_SOURCE
#include "rig.h"

#include <assert.h>
#include <signal.h>
#include <stdio.h>
#include <stdlib.h>
#include <string.h>
#include <sys/mman.h>
#include <ucontext.h>

enum { page_size = 4096, trap_flag = 0x100, stack_size = 1 << 18 };

table_Table *table;
Result result;
char trying[200];
long failures;

// The call has a stack of its own, so that it can be copied at a stop and resumed many times.
static char stack[stack_size];
static ucontext_t driver, stopped;
static char *stack_in_use;
static volatile bool is_stopping, has_returned;
static void (*call_to_make)(void);
static volatile bool is_stuck, stuck_level;
static volatile int stuck_bit;

static void flip(int bit) { ((uint8_t *)table)[bit / 8] ^= 1 << bit % 8; }

static void protect(int access) {
  if (mprotect(table, page_size, access) != 0) abort();
}

static void hold_stuck_bit(void) {
  if (is_stuck && (((uint8_t *)table)[stuck_bit / 8] >> stuck_bit % 8 & 1) != stuck_level) {
    flip(stuck_bit);
  }
}

// A stuck bit has to be put back after each write.
static void watch(void) {
  hold_stuck_bit();
  protect(is_stopping ? PROT_NONE : is_stuck ? PROT_READ : PROT_READ | PROT_WRITE);
}

static void before_access(int signal, siginfo_t *info, void *context) {
  if ((uintptr_t)info->si_addr - (uintptr_t)table >= page_size) abort();
  protect(PROT_READ | PROT_WRITE);
  if (is_stopping) {
    stack_in_use = (char *)__builtin_frame_address(0) - 1024;
    swapcontext(&stopped, &driver);
  }

  // Run just that instruction, and then come back to protect the page again.
  if (is_stopping || is_stuck) ((ucontext_t *)context)->uc_mcontext.gregs[REG_EFL] |= trap_flag;
}

static void after_access(int signal, siginfo_t *info, void *context) {
  ((ucontext_t *)context)->uc_mcontext.gregs[REG_EFL] &= ~trap_flag;
  watch();
}

static void make_call(void) {
  watch();
  call_to_make();
  protect(PROT_READ | PROT_WRITE);
  has_returned = true;
}

static void start_call(void (*call)(void)) {
  call_to_make = call;
  has_returned = false;
  getcontext(&stopped);
  stopped.uc_stack = (stack_t){.ss_sp = stack, .ss_size = stack_size};
  stopped.uc_link = &driver;
  makecontext(&stopped, make_call, 0);
  swapcontext(&driver, &stopped);
}

void stick(int bit, bool level) {
  is_stuck = true;
  stuck_bit = bit;
  stuck_level = level;
}

void free_stuck_bit(void) { is_stuck = false; }

void run(void (*call)(void)) { start_call(call); }

// All that it takes to go back to a stop.
static struct {
  char stack[stack_size];
  ucontext_t stopped;
  table_Table table;
  Result result;
} saved;

static void save_stop(void) {
  memcpy(saved.stack, stack_in_use, stack + stack_size - stack_in_use);
  saved.stopped = stopped;
  saved.table = *table;
  saved.result = result;
}

static void restore_stop(void) {
  memcpy(stack_in_use, saved.stack, stack + stack_size - stack_in_use);
  stopped = saved.stopped;
  *table = saved.table;
  result = saved.result;
  has_returned = false;
}

void flip_at_each_moment(void (*call)(void), const int *bits, int bit_count, bool (*judge)(int bit)) {
  table_Table start = *table;
  long moments = 0, wrong = 0;
  is_stopping = true;
  for (start_call(call); !has_returned; moments++) {
    save_stop();
    is_stopping = false;
    for (int index = 0; index < bit_count; index++) {
      flip(bits[index]);
      hold_stuck_bit();
      swapcontext(&driver, &stopped);
      if (!judge(bits[index]) && wrong++ == 0) {
        printf("%s: wrong after a flip of bit %d at moment %ld\n", trying, bits[index], moments);
      }

      restore_stop();
    }

    is_stopping = true;
    swapcontext(&driver, &stopped);
  }

  assert(moments > 0);
  if (wrong > 0) printf("  and so were %ld of %ld trials\n", wrong, moments * bit_count);
  failures += wrong;
  is_stopping = false;
  *table = start;
}

void start_rig(void) {
  table = mmap(NULL, page_size, PROT_READ | PROT_WRITE, MAP_PRIVATE | MAP_ANONYMOUS, -1, 0);
  assert(table != MAP_FAILED && sizeof *table <= page_size);
  int flags = SA_SIGINFO | SA_NODEFER;
  sigaction(SIGSEGV, &(struct sigaction){.sa_sigaction = before_access, .sa_flags = flags}, NULL);
  sigaction(SIGTRAP, &(struct sigaction){.sa_sigaction = after_access, .sa_flags = flags}, NULL);

  // Bits are numbered here just as flip_bit numbers them.
  table_Table fresh;
  table_new(&fresh);
  table_new(table);
  for (int bit = 0; bit < (int)sizeof *table * 8; bit++) {
    table_flip_bit(table, bit);
    flip(bit);
    assert(memcmp(table, &fresh, sizeof fresh) == 0);
  }
}

void list(void) {
  result.listed = table_list(table, (table_MutableEntrySlice){result.entries, max_keys});
}

void take_report(void) { result.report = table_take_report(table); }

void forget_losses(void) { result.answer = table_forget_losses(table); }

void destroy(uint32_t key) {
  int bit = table_first_bit_of(table, key);
  flip(bit);
  flip(bit - bit % group_bits + 7 * slot_bits);
}

int own_slot(int index) { return sizeof *table * 8 - group_bits + index * slot_bits; }

bool is_found(table_Answer answer, uint64_t value) {
  return answer.kind == table_Kind_found && answer.value == value;
}
