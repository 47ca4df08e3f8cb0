&i2c0 {
	status = "okay";

	temp: sensor@48 {
		reg = <0x48>;
		alert-gpios = <&gpio0 17 0>;
	};
};
