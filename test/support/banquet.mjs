// Sets up a dinner of the largest size: 100 dishes, and guests who each want 10 portions.
import { signUp } from "./server.mjs";

// Gives 30 names of 40 characters, which is the most that a list can have.
export const ingredients = word => Array.from({ length: 30 }, (_, i) => `${word} ${i} `.padEnd(40, "ab "));

// `dishAt` gives the price and the portions of the dish at each position. The host isn't eating.
export async function openBanquet(budget, dishAt) {
  const host = await signUp("host");
  const restaurant_id = await host("restaurants/add", { contact: { name: "Banquet hall", phone: "" } });
  for (let at = 0; at < 100; at++) {
    const details = { name: `Dish ${at}`, ...dishAt(at), ingredients: ingredients(`d${at}`) };
    await host("restaurants/add_dish", { id: restaurant_id, details });
  }
  const terms = { title: "Banquet", day: "2999-01-01", budget, tax_and_tip: 100, delivery: 1000 };
  const id = await host("hosting/open", { restaurant_id, terms, appetite: null });
  const code = (await host("dinners/one", { id })).for_host.invite_code;
  return { host, id, code };
}

// `answerAt` gives her answer to the dish at each position, or null to leave it unanswered.
export async function seatGuest({ id, code }, { number, name, avoids, limit, answerAt }) {
  const guest = await signUp(`guest${number}`, name);
  await guest("seats/sit_down", { code, appetite: 10 });
  await guest("choices/change_avoids", { id, added: avoids, removed: [] });
  if (limit) await guest("choices/set_limit", { id, change: { was: null, now: limit } });
  const { choices } = await guest("choices/mine", { id });
  for (const [at, { dish }] of choices.entries()) {
    const given = answerAt(at);
    if (given) await guest("choices/answer", { id, seen: dish, given });
  }
  return guest;
}
