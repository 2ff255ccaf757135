// Examples of damage during a call, in a table for 200 whose keys 1 to 150 hold ten times the key.
#include <assert.h>
#include <stdio.h>
#include <string.h>

#include "rig.h"

enum { key_count = 150 };

static void start(const char *title) {
  strcpy(trying, title);
  table_new(table);
  for (uint32_t key = 1; key <= key_count; key++) table_put(table, key, 10 * key);
}

static void lose_key_1(void) {
  destroy(1);
  assert(table_get(table, 1).kind == table_Kind_uncertain);
}

// Whether each entry of the list is right, and no key is in it twice.
static bool is_list_right(void) {
  bool is_listed[key_count + 1] = {0};
  for (int index = 0; index < result.listed.count; index++) {
    table_Entry entry = result.entries[index];
    if (entry.key < 1 || entry.key > key_count || entry.value != 10 * entry.key) return false;
    if (is_listed[entry.key]) return false;
    is_listed[entry.key] = true;
  }

  return true;
}

static bool lists_every_key(int bit) {
  return result.listed.is_complete && result.listed.count == key_count && is_list_right();
}

static bool reports_one_loss(int bit) {
  return result.report.losses + table_take_report(table).losses == 1;
}

static bool refuses_to_forget(int bit) {
  return result.answer.kind == table_Kind_refused
      && table_get(table, 1).kind == table_Kind_uncertain;
}

static bool reports_at_most_a_repair(int bit) {
  table_Report first = result.report, next = table_take_report(table);
  return first.losses == 0 && next.losses == 0 && first.repairs + next.repairs <= 1
      && !first.is_partial && !next.is_partial;
}

static uint32_t key;

static void get(void) { result.answer = table_get(table, key); }

static void add_1(void) { result.answer = table_add(table, key, 1); }

static bool gives_value(int bit) {
  return is_found(result.answer, 10 * key) || result.answer.kind == table_Kind_uncertain;
}

static bool gives_total(int bit) {
  return is_found(result.answer, 10 * key + 1) || result.answer.kind == table_Kind_uncertain;
}

static bool lists_key_or_is_incomplete(int bit) {
  bool has_key = false;
  for (int index = 0; index < result.listed.count; index++) {
    has_key |= result.entries[index].key == key;
  }

  return is_list_right() && (has_key || !result.listed.is_complete);
}

static void try_stuck(const char *name, void (*call)(void), bool (*judge)(int bit), int bit) {
  run(call);
  if (judge(bit)) return;
  printf("%s: %s is wrong for key %u\n", trying, name, key);
  failures++;
}

static void stick_a_bit_of_each_value(void) {
  for (key = 1; key <= key_count; key++) {
    start("bit 40 of a value is stuck at 1");
    table_Table whole = *table;
    int bit = table_first_bit_of(table, key) + 40;
    stick(bit, 1);
    try_stuck("get", get, gives_value, bit);
    try_stuck("add", add_1, gives_total, bit);
    *table = whole;
    try_stuck("list", list, lists_key_or_is_incomplete, bit);
    free_stuck_bit();
  }
}

// Each read of a stuck bit is a repair, until a flip beside it makes the slot a loss.
static void count_what_a_stuck_bit_costs(void) {
  start("bit 40 of key 146's value is stuck at 1");
  key = 146;
  int first = table_first_bit_of(table, key);
  stick(first + 40, 1);
  for (int turn = 0; turn < 3; turn++) {
    run(get);
    assert(is_found(result.answer, 1460));
  }

  run(take_report);
  assert(result.report.repairs == 3 && result.report.losses == 0);

  table_flip_bit(table, first - first % group_bits + 7 * slot_bits);
  run(get);
  assert(result.answer.kind == table_Kind_uncertain);
  run(take_report);
  assert(result.report.repairs == 0 && result.report.losses == 1);
  free_stuck_bit();
}

int main(void) {
  start_rig();
  stick_a_bit_of_each_value();
  count_what_a_stuck_bit_costs();

  start("a flip in a value, key or check while listing");
  int first = table_first_bit_of(table, 1);
  flip_at_each_moment(list, (int[]){first + 20, first + 67, first + 99}, 3, lists_every_key);

  start("a flip in the count of losses while reporting one");
  lose_key_1();
  flip_at_each_moment(take_report, (int[]){own_slot(losses_slot)}, 1, reports_one_loss);

  start("a flip in the count of losses while forgetting one that's unreported");
  lose_key_1();
  flip_at_each_moment(forget_losses, (int[]){own_slot(losses_slot)}, 1, refuses_to_forget);

  start("a flip in either count while reporting nothing");
  int counts[] = {own_slot(repairs_slot) + 20, own_slot(losses_slot) + 20};
  flip_at_each_moment(take_report, counts, 2, reports_at_most_a_repair);

  key = 1;
  start("a second flip during the lookup that repairs the first");
  table_flip_bit(table, first + 3);
  flip_at_each_moment(get, (int[]){first + 20}, 1, gives_value);

  start("a second flip during the addition that repairs the first");
  table_flip_bit(table, first + 3);
  flip_at_each_moment(add_1, (int[]){first + 20}, 1, gives_total);

  return failures > 0;
}
