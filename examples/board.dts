/dts-v1/;

/ {
	model = "Example board";

	soc {
		gpio0: gpio@1000 {
			gpio-controller;
			#gpio-cells = <2>;
		};

		i2c0: i2c@2000 {
			status = "disabled";
		};
	};
};
