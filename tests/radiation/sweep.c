// Flips a bit of every word of a small table, at each moment of every call, in five states. Then it
// sticks each of those bits for the length of the call, and tries some with a flip beside them.
//
// The table always has to be honest. And unless that joins other damage in its group, all has to
// end just as it does in a calm call, apart from more repairs. A flip only adds one.
#include <assert.h>
#include <stdio.h>
#include <string.h>
#include <sys/wait.h>
#include <unistd.h>

#include "rig.h"

#define count_of(array) (int)(sizeof(array) / sizeof *(array))

enum { capacity = 21, groups = 3, slot_count = (groups + 1) * 8 };

// The keys make one run that crosses groups and one that wraps around. The last three aren't stored.
static const int homes[] = {5, 5, 5, 6, 5, 9, 14, 19, 19, 20, 19, 0, 5, 16, 19};
enum { key_count = count_of(homes), stored_count = key_count - 3, damaged_index = 2 };
static uint32_t keys[key_count];

// Each call that takes a key is made with the ends of a run, the damaged key and a new one.
static const int indexes_to_try[] = {0, damaged_index, 4, 7, stored_count};
static int key_index;

enum { new_value = 777, amount = 5 };

static void get(void) { result.answer = table_get(table, keys[key_index]); }
static void put(void) { result.answer = table_put(table, keys[key_index], new_value); }
static void add(void) { result.answer = table_add(table, keys[key_index], amount); }
static void take_out(void) { result.answer = table_remove(table, keys[key_index]); }
static void patrol(void) { table_patrol(table); }
static void save(void) { table_save(table, (table_MutableBytes){result.image, max_image_size}); }

static const struct {
  const char *name;
  void (*make)(void);
  bool takes_key;
} calls[] = {
  {"get", get, true}, {"put", put, true}, {"add", add, true}, {"remove", take_out, true},
  {"patrol", patrol}, {"take_report", take_report}, {"forget_losses", forget_losses},
  {"list", list}, {"save", save},
};

static void (*call)(void);

enum State { undamaged, repairable, loss_unmet, loss_unreported, loss_reported, state_count };
static const char *state_names[] = {
  "no damage", "two repairs due", "an unmet loss", "an unreported loss", "a reported loss",
};

static enum State state;
static bool is_slot_damaged[slot_count];

static void choose_keys(void) {
  uint32_t next = 1;
  for (int index = 0; index < key_count; index++) {
    while ((int)((__uint128_t)(next * 0x9e3779b97f4a7c15) * capacity >> 64) != homes[index]) next++;
    keys[index] = next++;
  }
}

// What the program last stored for a key, or 0 if it's not stored.
static uint64_t value_before(int index) { return index < stored_count ? 100 + index : 0; }

static void set_up(void) {
  table_new(table);
  for (int index = 0; index < stored_count; index++) {
    table_put(table, keys[index], value_before(index));
  }

  // The patrol's next group is the one that's damaged.
  table_patrol(table);
  table_Table whole = *table;
  if (state == repairable) {
    table_flip_bit(table, table_first_bit_of(table, keys[damaged_index]) + 3);
    table_flip_bit(table, own_slot(losses_slot) + 3);
  }

  if (state >= loss_unmet) destroy(keys[damaged_index]);
  if (state >= loss_unreported) table_get(table, keys[damaged_index]);
  if (state == loss_reported) table_take_report(table);
  for (int slot = 0; slot < slot_count; slot++) {
    is_slot_damaged[slot] =
      state < loss_unreported && memcmp((char *)table + 16 * slot, (char *)&whole + 16 * slot, 16);
  }
}

static uint64_t value_after(int index) {
  bool is_done = result.answer.kind == table_Kind_done;
  if (call == forget_losses && is_done && state == loss_reported && index == damaged_index) return 0;
  if (index != key_index) return value_before(index);
  if (call == put && is_done) return new_value;
  if (call == add && result.answer.kind == table_Kind_found) return value_before(index) + amount;
  return call == take_out ? 0 : value_before(index);
}

// How a call ended: what it gave, and what a round of the patrol then reported and left.
typedef struct {
  table_Answer answer;
  table_Listed listed;
  table_Report reported;
  table_Table table;
} Ending;

static Ending finish(void) {
  for (int step = 0; step < groups; step++) table_patrol(table);
  table_Report report = table_take_report(table);
  if (call == take_report) {
    report.repairs += result.report.repairs;
    report.losses += result.report.losses;
    report.is_partial |= result.report.is_partial;
  }

  return (Ending){result.answer, result.listed, report, *table};
}

static bool is_no_lie(table_Answer answer, uint64_t value) {
  if (answer.kind == table_Kind_uncertain) return true;
  return value == 0 ? answer.kind == table_Kind_absent : is_found(answer, value);
}

static bool is_list_honest(void) {
  int listed = 0;
  for (int index = 0; index < stored_count; index++) {
    int copies = 0;
    for (int at = 0; at < result.listed.count; at++) {
      copies += result.entries[at].key == keys[index]
        && result.entries[at].value == value_before(index);
    }

    if (copies > 1 || (copies == 0 && result.listed.is_complete)) return false;
    listed += copies;
  }

  return listed == result.listed.count;
}

// No answer is wrong, then or later, and no value has gone without a reported loss.
static bool is_honest(const Ending *ending) {
  uint64_t before = value_before(key_index);
  if ((call == get || call == take_out) && !is_no_lie(result.answer, before)) return false;
  if (call == add && !is_no_lie(result.answer, before + amount)) return false;
  if (call == list && !is_list_honest()) return false;
  for (int index = 0; index < key_count; index++) {
    table_Answer answer = table_get(table, keys[index]);
    if (!is_no_lie(answer, value_after(index))) return false;
    bool is_gone = answer.kind == table_Kind_uncertain && value_after(index) != 0;
    bool was_reported = state == loss_reported && index == damaged_index;
    if (is_gone && !was_reported && ending->reported.losses == 0) return false;
  }

  return true;
}

// The ending with no damage during the call.
static Ending calm;

static bool is_calm(const Ending *ending, uint64_t more_repairs) {
  return ending->answer.kind == calm.answer.kind && ending->answer.value == calm.answer.value
    && ending->listed.count == calm.listed.count
    && ending->listed.is_complete == calm.listed.is_complete
    && ending->reported.losses == calm.reported.losses
    && ending->reported.is_partial == calm.reported.is_partial
    && ending->reported.repairs - calm.reported.repairs <= more_repairs
    && memcmp(&ending->table, &calm.table, sizeof *table) == 0;
}

static bool joins_damage(int bit) {
  int slot = bit / slot_bits;
  for (int other = slot / 8 * 8; other < slot / 8 * 8 + 8; other++) {
    if (other != slot && is_slot_damaged[other]) return true;
  }

  return false;
}

static bool ends_well(bool has_to_be_calm, uint64_t more_repairs) {
  Ending ending = finish();
  return is_honest(&ending) && (!has_to_be_calm || is_calm(&ending, more_repairs));
}

// What was saved is held to the same standard as the table.
static bool is_well(bool has_to_be_calm, uint64_t more_repairs) {
  if (!ends_well(has_to_be_calm, more_repairs)) return false;
  if (call != save) return true;
  table_load(table, (table_Bytes){result.image, max_image_size});
  return ends_well(has_to_be_calm, more_repairs);
}

static bool is_well_after_flip(int bit) { return is_well(!joins_damage(bit), 1); }

static bool is_well_after_both(int bit) { return is_well(false, 0); }

// There's a bit in each half of the value, the key and the check.
static int bit_in_word(int word) { return word * 32 + 1; }

static void try_flips(void) {
  int bits[slot_count * 4];
  for (int word = 0; word < count_of(bits); word++) bits[word] = bit_in_word(word);
  set_up();
  flip_at_each_moment(call, bits, count_of(bits), is_well_after_flip);
}

static void try_stuck_bits(void) {
  long wrong = 0;
  for (int word = 0; word < slot_count * 4; word++) {
    for (int level = 0; level <= 1; level++) {
      int bit = bit_in_word(word);
      set_up();
      stick(bit, level);
      run(call);
      free_stuck_bit();
      if (!is_well(!joins_damage(bit), INT32_MAX) && wrong++ == 0) {
        printf("%s: wrong with bit %d stuck at %d\n", trying, bit, level);
      }
    }
  }

  failures += wrong;
}

// A stuck bit has used up its group's parity, so a flip there is a loss in the middle of the call.
static void try_flips_beside(int stuck_index, int flipped_index) {
  set_up();
  stick(table_first_bit_of(table, keys[stuck_index]) + 40, 1);
  int bits[] = {table_first_bit_of(table, keys[flipped_index]) + 40};
  int length = strlen(trying);
  sprintf(trying + length, ", and a stuck bit in key number %d", stuck_index);
  flip_at_each_moment(call, bits, count_of(bits), is_well_after_both);
  trying[length] = 0;
  free_stuck_bit();
}

static void try_call(void) {
  memset(&result, 0, sizeof result);
  set_up();
  call();
  calm = finish();
  assert(is_honest(&calm));

  try_flips();
  try_stuck_bits();
  if (state == undamaged || state == loss_reported) {
    try_flips_beside(0, 1);
    try_flips_beside(3, 4);
    try_flips_beside(4, 3);
  }
}

static void try_every_call(void) {
  for (int index = 0; index < count_of(calls); index++) {
    call = calls[index].make;
    for (int turn = 0; turn < (calls[index].takes_key ? count_of(indexes_to_try) : 1); turn++) {
      key_index = indexes_to_try[turn];
      int at = sprintf(trying, "%s with %s", calls[index].name, state_names[state]);
      if (calls[index].takes_key) sprintf(trying + at, ", of key number %d", key_index);
      try_call();
    }
  }
}

// Each state has a process of its own, so that they run side by side.
int main(void) {
  start_rig();
  assert(sizeof *table * 8 == slot_count * slot_bits);
  choose_keys();
  for (state = 0; state < state_count; state++) {
    if (fork() == 0) {
      try_every_call();
      return failures > 0;
    }
  }

  int passed = 0;
  for (int status; wait(&status) > 0;) passed += status == 0;
  return passed != state_count;
}
