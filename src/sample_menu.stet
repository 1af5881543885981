// A made-up restaurant, for trying the app before typing in a real menu.
import ../share/ingredient_limits { Ingredients }
import ./menu { Contact, DishDetails, Name, Portions, Price }

pub const contact: Contact = Contact { name: "Golden Lotus (sample)", phone: "555-0142" }

pub const dishes: List<DishDetails> = [
  dish("Pad thai", 15.50, 3, ["rice noodles", "shrimp", "egg", "peanuts", "fish sauce"]),
  dish("Green curry", 16.95, 3, ["chicken", "coconut milk", "eggplant", "chili", "fish sauce"]),
  dish("Massaman curry", 18.50, 3, ["beef", "potatoes", "peanuts", "coconut milk"]),
  dish("Basil tofu", 13.75, 3, ["tofu", "basil", "chili", "soy sauce", "wheat"]),
  dish("Pineapple fried rice", 14.25, 3, ["rice", "pineapple", "cashews", "egg"]),
  dish("Whole crispy snapper", 38.00, 4, ["fish", "tamarind", "garlic"]),
  dish("Chicken satay", 9.95, 2, ["chicken", "peanut sauce", "cucumber"]),
  dish("Spring rolls", 7.50, 2, ["cabbage", "carrots", "mushrooms", "wheat"]),
  dish("Mango sticky rice", 8.25, 1, ["mango", "rice", "coconut milk", "sesame"]),
]

fn dish(name: Name, price: Price, portions: Portions, ingredients: Ingredients) -> DishDetails {
  DishDetails { name, price, portions, ingredients }
}
